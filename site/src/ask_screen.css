textarea { min-height: 10rem }
ol { display: grid; gap: 0.6rem; margin: 0; padding-inline-start: 1.25rem; color: var(--muted-foreground) }
li::marker { color: var(--primary-text); font-weight: 700 }
.related { background: var(--public-wash); overflow-wrap: anywhere }
.related a { color: var(--public) }
