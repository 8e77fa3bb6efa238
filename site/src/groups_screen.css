.entries .badge { max-width: 100%; white-space: normal; overflow-wrap: anywhere }
