body { background: var(--paper) }
h1, h2 { font-family: var(--font-display); letter-spacing: -.01em }

.app { max-width: 90rem; margin-inline: auto; padding: 0 clamp(.75rem, 2.5vw, 2rem) 4rem }

.top-bar { display: flex; align-items: center; gap: .5rem; padding-block: .875rem }

.wordmark {
  display: flex;
  align-items: center;
  gap: .5rem;
  margin-inline-end: auto;
  color: var(--primary-text);
  font: 700 1.4rem var(--font-display);
}
