.suggestions small { flex-basis: 100% }
.badge { max-width: 100%; white-space: normal; overflow-wrap: anywhere }
.chips { display: flex; flex-wrap: wrap; gap: 0.35rem; margin: 0; padding: 0; list-style: none }
.chip { display: inline-flex; align-items: center; max-width: 100%; margin: 0; padding-inline-start: 0.5rem; border-radius: 6px; background: var(--muted); font-size: 0.93rem; overflow-wrap: anywhere }
.chip-remove { flex: none; width: 1.75rem; min-height: 1.75rem; padding: 0; background: none }
