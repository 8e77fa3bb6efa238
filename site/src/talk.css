.posts { display: grid; gap: 1rem; margin: 0; padding: 0; list-style: none; overflow-wrap: anywhere }
small { color: var(--muted-foreground) }
strong { color: var(--foreground) }

.message { display: flex; gap: 0.75rem; max-width: min(38rem, 100%); justify-self: start }
.message > div { padding: 0.7rem 1rem; border: 1px solid var(--border); border-radius: 4px 16px 16px; background: var(--card) }
.message.mine { flex-direction: row-reverse; justify-self: end }
.message.mine > div { border-color: transparent; border-radius: 16px 4px 16px 16px; background: var(--private-wash) }

/* Some texts are so slow to lay out that a page of them would freeze it, so each waits until it's near the window.
   Until then, its height is guessed from its length. */
.long { content-visibility: auto; contain-intrinsic-block-size: auto calc(var(--bytes) * 1lh / 70) }

.event { display: grid; gap: 0.25rem; text-align: center }
.event q { font-style: italic }
textarea { min-height: 5.5rem }
