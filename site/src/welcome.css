.welcome {
  display: grid;
  grid-template-columns: repeat(auto-fit, minmax(min(22rem, 100%), 1fr));
  gap: 1.5rem;
  align-content: center;
  align-items: center;
  max-width: 64rem;
  min-height: 100dvh;
  margin-inline: auto;
  padding: 1rem;
}
h2 { font-size: clamp(1.6rem, 4vw, 2.75rem); line-height: 1.1 }
ol { display: grid; gap: 1rem; margin-top: 0.75rem; padding: 0 }
li { display: flex; gap: 0.75rem; margin: 0 }
li :global(svg) { flex: none; width: 1.4rem; height: 1.4rem; color: var(--candle) }
