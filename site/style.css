@import "stet/look";

@palette { color: #2c5c4f; gray: warm }

:root {
  --font-size: 15px;
  --font-heading: "Iowan Old Style", "Palatino Linotype", Palatino, Georgia, serif;

  /* Amber always means that a question is open. */
  --held: light-dark(#a26a12, #e2b15c);
  --held-wash: light-dark(#fcf3df, #352a15);
  --held-stripes: repeating-linear-gradient(135deg, var(--held-wash) 0 6px, light-dark(#f1dcae, #4d3c1b) 6px 12px);
}

body { overflow-wrap: anywhere }

.eyebrow { color: var(--muted-foreground); font-size: 0.75rem; font-weight: 600; letter-spacing: 0.08em; text-transform: uppercase }
.short-form { max-width: 34rem }
.value-fields { --column-width: 10rem; --gap: 1rem }
.brand { font-family: var(--font-heading) }
.account-link { color: inherit; text-decoration: none }

.sign-in { width: 100%; max-width: 24rem; margin-inline: auto }
.signed-out { visibility: hidden }
.sign-in-again { width: 26rem; border: 0; background: none; box-shadow: none }
.sign-in-again[open] { display: grid; gap: 1rem }
.sign-in-again > .row { order: -1 }
.sign-in-again::backdrop { background: var(--background) }
fieldset[name=code] { display: contents }
