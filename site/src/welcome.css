.welcome {
  display: grid;
  grid-template-columns: repeat(auto-fit, minmax(min(22rem, 100%), 1fr));
  gap: 2rem 4rem;
  align-items: center;
  align-content: center;
  max-width: 66rem;
  min-height: 100dvh;
  margin-inline: auto;
  padding: 2rem 1.25rem;
}
.pitch { display: grid; gap: 1.75rem; justify-items: start }
h1 { font-size: clamp(2.25rem, 5vw, 3.5rem); line-height: 1.05; color: var(--primary-text) }
h1 em { display: block; color: var(--public) }
ul { display: grid; gap: 1.1rem; margin: 0; padding: 0 }
li { display: flex; gap: 0.9rem; color: var(--muted-foreground) }
li :global(svg) { flex: none; width: 1.35rem; height: 1.35rem; color: var(--primary-text) }
strong { display: block; color: var(--foreground) }
