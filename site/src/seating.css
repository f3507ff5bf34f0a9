/* Sizes are in em, so that the same plan fills the room's display. */
.floor { display: grid; grid-template-columns: repeat(auto-fill, minmax(min(18em, 100%), 1fr)); gap: 0.5em; padding: 0 }
.floor li {
  display: grid;
  grid-template-columns: 1fr auto 1fr;
  align-items: center;
  gap: 0.75em;
  margin: 0;
  padding: 0.5em 0.75em;
  border-radius: var(--radius);
  background: color-mix(in srgb, currentColor 6%, transparent);
  overflow-wrap: anywhere;
}
.floor li > :first-child { text-align: end }
.floor b {
  display: grid;
  place-content: center;
  width: 2em;
  height: 2em;
  border-radius: 50%;
  background: var(--candle);
  color: #2e1027;
  font-size: 1.2em;
}
.bench { margin-top: 1em; text-align: center }

.stack :global([role=tablist]) { flex-wrap: wrap; gap: 0 }
.stack :global([role=tab]) { justify-content: center; min-width: 2.25rem }
