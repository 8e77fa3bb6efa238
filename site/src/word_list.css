.suggestions small { flex-basis: 100% }
.badge { max-width: 100%; white-space: normal; overflow-wrap: anywhere }
