.estate-header { margin-bottom: 1.5rem }
h1, p { margin: 0 }
h1 { font-size: 2.1rem }
.facts { display: flex; flex-wrap: wrap; gap: 0 1.5rem; max-width: none; margin-top: 0.25rem }

.facts button { margin-inline-start: auto; color: inherit }

nav { display: flex; flex-wrap: wrap; gap: 0 1.6rem; margin-top: 1rem; box-shadow: inset 0 -1px var(--border) }

a {
  display: flex;
  align-items: center;
  gap: 0.4rem;
  padding-block: 0.65rem;
  border-bottom: 2px solid transparent;
  color: var(--muted-foreground);
  font-weight: 500;
  text-decoration: none;
  white-space: nowrap;
  outline-offset: -2px;
}

a:hover { color: var(--foreground) }
a[aria-current] { border-color: var(--primary-text); color: var(--foreground) }

@media print { nav, button { display: none } }
