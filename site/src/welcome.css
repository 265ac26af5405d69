.welcome {
  display: grid;
  grid-template-columns: repeat(auto-fit, minmax(min(22rem, 100%), 1fr));
  align-content: center;
  align-items: center;
  gap: 2rem 3rem;
  max-width: 64rem;
  min-height: 100dvh;
  margin-inline: auto;
  padding: 1.5rem;
}

.mark { width: 3rem; height: 3rem; color: var(--primary-text) }
h1 { margin: 0; font-size: clamp(2rem, 5vw, 3.2rem); line-height: 1.1 }
.pitch { font-size: 1.2rem }

figure { margin: 0.5rem 0 }
figcaption { margin-top: 0.5rem; font-size: 0.85rem }

.example { display: grid; grid-template-columns: 2fr 1fr 1fr; gap: 2px; overflow: hidden; border-radius: var(--radius) }
.example p { display: grid; margin: 0; padding: 0.7rem 0.5rem; background: var(--primary); color: var(--primary-foreground); font-size: 0.8rem }
.example .held { background: var(--held-stripes); color: inherit }
.example b { font-size: 1.4rem }
