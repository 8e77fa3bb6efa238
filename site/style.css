@import "stet/look";

@palette { color: #7b3263; gray: warm }

/* Plum marks what's private, and green what everyone can read. */
:root {
  --font-size: 15px;
  --font-heading: "Iowan Old Style", Charter, Georgia, "Liberation Serif", serif;
  --radius: 10px;
  --private-wash: light-dark(#f8eef4, #2c1d28);
  --public: light-dark(#1f6a4c, #86d6b0);
  --public-wash: light-dark(#edf6f0, #17271f);
}

h1 { font-size: 2rem; line-height: 1.15; overflow-wrap: anywhere }
h2 { font: 700 1.3rem/1.25 var(--font-heading) }
:is(h1, h2, h3, p):not(.flow > *) { margin-block: 0 }

.brand { display: inline-flex; gap: 0.5rem; align-items: center; color: var(--primary-text); font: 700 1.25rem var(--font-heading); text-decoration: none; white-space: nowrap }
.count { min-width: 1.25rem; padding-inline: 0.35rem; border-radius: 1rem; background: var(--primary); color: var(--primary-foreground); font-size: 0.75rem; font-weight: 700; line-height: 1.25rem; text-align: center }
@media (width < 74rem) { .roomy-only { display: none } }
@media (48rem <= width < 62rem) { nav > a > svg { display: none } }
@media (48rem < width < 54rem) { .shell > header nav > a { gap: 0.25rem; padding-inline: 0.3rem; font-size: 0.875rem } }
@media (width < 48rem) {
  nav > a { position: relative }
  .count { position: absolute; inset-block-start: 0.15rem; inset-inline-start: calc(50% + 0.5rem) }
}
.own-name { max-width: 10rem; overflow: hidden; text-overflow: ellipsis }

[role=tab] > svg { margin-inline: 0 }
.alert { max-width: none }
.multi-select input { min-width: 11rem }
hgroup { display: grid; gap: 0.3rem }

.back, .note { display: flex; gap: 0.5rem; color: var(--muted-foreground); font-size: 0.875rem; text-decoration: none }
.back { width: fit-content }
:is(.back, .note) > svg { flex: none; margin-top: 0.15em }
.asker-email { overflow-wrap: anywhere }
.reading { width: 100%; max-width: 46rem; margin-inline: auto }

.with-aside { display: grid; grid-template-columns: minmax(0, 1fr) 21rem; gap: 1.5rem 2.5rem; align-items: start }
.with-aside > aside { display: grid; grid-template-columns: minmax(0, 1fr); gap: 1rem }
@media (width < 56rem) { .with-aside { grid-template-columns: minmax(0, 1fr) } }

.callout { display: flex; flex-wrap: wrap; gap: 0.75rem 1.5rem; align-items: center; padding: 1rem 1.25rem; border-radius: var(--radius); background: var(--public-wash) }
.callout > p { flex: 1 1 16rem }

.person { display: flex; gap: 0.75rem; align-items: center; overflow-wrap: anywhere }
.person small { display: block; color: var(--muted-foreground) }

/* Text that someone wrote keeps its line breaks. */
.written { white-space: pre-wrap; overflow-wrap: anywhere }

/* An answer looks the same to its asker as it will to its readers. */
.wording { display: grid; gap: 1rem; padding: clamp(1.1rem, 3vw, 2rem); border-top: 4px solid var(--public); overflow-wrap: anywhere }
.wording .written { font-size: 1.03rem; line-height: 1.65 }
.wording h3 { font: 700 1.5rem/1.2 var(--font-heading) }
.wording mark { border-radius: 3px; background: light-dark(#ffdcd8, #5c1f1a); color: light-dark(#8f1408, #ffd0ca); text-decoration: underline wavy; text-underline-offset: 0.2em }
.topic { display: inline-flex; gap: 0.4rem; align-items: center; color: var(--public); font-size: 0.85rem; font-weight: 600 }

/* A notice about lost words stays, so it has to fit the window and leave a phone's nav clear. */
.toast[data-kind=error] { align-items: start; max-height: 40dvh; overflow-y: auto; overflow-wrap: anywhere }
@media (width < 48rem) { .toasts { --toasts-inset: auto 1rem 4.5rem auto } }

/* Signing in */
.sign-in { width: 100%; max-width: 24rem; margin-inline: auto }
.signed-out { visibility: hidden }
.sign-in-again { width: 26rem; border: 0; background: none; box-shadow: none }
.sign-in-again[open] { display: grid; gap: 1rem }
.sign-in-again > .row { order: -1 }
.sign-in-again::backdrop { background: var(--background) }
fieldset[name=code] { display: contents }
