.hero {
  display: grid;
  gap: 0.6rem;
  margin-bottom: 1.75rem;
  padding: clamp(1.25rem, 4vw, 2.5rem);
  border-radius: calc(var(--radius) * 2);
  background: linear-gradient(100deg, var(--private-wash) 20%, var(--public-wash) 80%);
}
.hero h1 { font-size: clamp(1.7rem, 4vw, 2.6rem); color: var(--primary-text) }
.hero em { color: var(--public) }
.hero p { color: var(--muted-foreground) }
.hero input { max-width: 38rem; min-height: 2.9rem; margin-top: 0.75rem }

.library { display: grid; grid-template-columns: 15rem minmax(0, 1fr); gap: 1rem 2rem; align-items: start }
select { width: auto }

.topics { display: grid; gap: 2px }
.topics button { display: flex; gap: 0.6rem; align-items: center; padding: 0.55rem 0.75rem; border-radius: var(--radius); white-space: nowrap }
.topics button:hover { background: var(--muted) }
.topics button[aria-pressed=true] { background: var(--public-wash); color: var(--public); font-weight: 600 }
.topics small { margin-inline-start: auto; color: var(--muted-foreground) }

.answer-card { position: relative; display: grid; gap: 0.5rem; overflow-wrap: anywhere }
.answer-card:hover { border-color: var(--public) }
.answer-card h3 { font: 700 1.25rem/1.25 var(--font-heading) }
.answer-card a { color: inherit; text-decoration: none }
.answer-card a::after { content: ""; position: absolute; inset: 0 }
.answer-card p { color: var(--muted-foreground) }
.two-lines { display: -webkit-box; -webkit-box-orient: vertical; -webkit-line-clamp: 2; overflow: hidden }
mark { border-radius: 3px; background: light-dark(#fdeeb3, #57470f); color: var(--foreground) }

@media (width < 48rem) {
  .library { grid-template-columns: minmax(0, 1fr) }
  .topics { display: flex; overflow-x: auto }
  .topics button { flex: none; width: auto }
}
