.interview { outline: none }
.question { --gap: 1.25rem; padding: clamp(1rem, 3vw, 2rem); border-top: 3px solid var(--held) }
.question h2 { margin-block: 0.3rem; font-size: 1.7rem }

.questions { display: grid; gap: 0.25rem; margin-top: 0.6rem; padding: 0; list-style: none }
.questions li { margin: 0 }

.questions a {
  display: flex;
  align-items: baseline;
  justify-content: space-between;
  gap: 0.75rem;
  padding: 0.65rem 0.8rem;
  border-radius: var(--radius);
  color: inherit;
  text-decoration: none;
}

.questions a:hover, .questions a[aria-current] { background: var(--muted) }
.questions a[aria-current] { font-weight: 600 }
