.stats { margin-bottom: 2rem }
.row-link { font-weight: 600 }
.status { margin-inline-start: 0.5rem; color: var(--primary-text); font-size: 0.8rem }
