.question { position: relative; display: flex; flex-wrap: wrap; gap: 0.5rem 1rem; align-items: center }
.question:hover { border-color: var(--primary-text) }
.question > div { flex: 1 1 16rem; overflow-wrap: anywhere }
.question a { color: inherit; text-decoration: none }
.question a::after { content: ""; position: absolute; inset: 0 }
