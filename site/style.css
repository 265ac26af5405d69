@import "stet/look";

@palette { color: #2c5c4f; gray: warm }

:root {
  --font-size: 15px;
  --font-heading: "Iowan Old Style", "Palatino Linotype", Palatino, Georgia, serif;

  /* Amber always means that a question is open. */
  --held: light-dark(#a26a12, #e2b15c);
  --held-wash: light-dark(#fcf3df, #352a15);
  --held-stripes: repeating-linear-gradient(135deg, var(--held-wash) 0 6px, light-dark(#f1dcae, #4d3c1b) 6px 12px);
}

body { overflow-wrap: anywhere }
h2 { font-family: var(--font-heading); font-size: 1.3rem }
.stack > p { margin: 0 }

.eyebrow { color: var(--muted-foreground); font-family: var(--font-sans); font-size: 0.75rem; font-weight: 600; letter-spacing: 0.08em; text-transform: uppercase }
.short-form { max-width: 34rem }
.value-fields { --column-width: 10rem; --gap: 1rem }
.brand { font-family: var(--font-heading) }
.account-link { color: inherit; text-decoration: none }

.fraction { font-family: var(--font-heading); font-variant-numeric: lining-nums }
.badge { flex: none }
.note { padding-left: 0.8rem; border-left: 2px solid var(--border); font-style: italic; white-space: pre-line }

.with-aside { display: grid; grid-template-columns: minmax(0, 1fr); align-items: start; gap: 1.5rem }
@media (min-width: 60rem) { .with-aside { grid-template-columns: minmax(0, 1fr) 21rem } }

.choices { display: flex; flex-wrap: wrap; gap: 0.35rem }
.choices label { display: flex; align-items: center; gap: 0.4rem; min-height: 2rem; padding-inline: 0.65rem; border: 1px solid var(--border); border-radius: var(--radius); cursor: pointer }
.choices label:has(:checked) { border-color: var(--primary); background: var(--muted) }
.choices input { margin: 0 }

.sign-in { width: 100%; max-width: 24rem; margin-inline: auto }
.signed-out { visibility: hidden }
.sign-in-again { width: 26rem; border: 0; background: none; box-shadow: none }
.sign-in-again[open] { display: grid; gap: 1rem }
.sign-in-again > .row { order: -1 }
.sign-in-again::backdrop { background: var(--background) }
fieldset[name=code] { display: contents }
