.status { margin-inline-start: 0.75rem }
