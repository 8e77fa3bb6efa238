@import "stet/look";

@palette { color: #7b3263; gray: warm }

/* Plum marks what's private, and green what everyone can read. */
:root {
  --font-size: 15px;
  --font-heading: "Iowan Old Style", Charter, Georgia, "Liberation Serif", serif;
  --radius: 10px;
  --private-wash: light-dark(#f8eef4, #2c1d28);
  --public: light-dark(#1f6a4c, #86d6b0);
  --public-wash: light-dark(#edf6f0, #17271f);
}

h1 { font-size: 2rem; line-height: 1.15; overflow-wrap: anywhere }
h2 { font-size: 1.3rem }
main.flow:not(.narrow) { max-width: 70rem }

.brand { display: inline-flex; gap: 0.5rem; align-items: center; color: var(--primary-text); font: 700 1.25rem var(--font-heading); text-decoration: none }
.own-name { max-width: 10rem; overflow: hidden; text-overflow: ellipsis }

/* Signing in */
.sign-in { width: 100%; max-width: 24rem; margin-inline: auto }
.signed-out { visibility: hidden }
.sign-in-again { width: 26rem; border: 0; background: none; box-shadow: none }
.sign-in-again[open] { display: grid; gap: 1rem }
.sign-in-again > .row { order: -1 }
.sign-in-again::backdrop { background: var(--background) }
fieldset[name=code] { display: contents }
