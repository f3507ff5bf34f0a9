/* Tighter than a usual table, so that the door's buttons stay in view, however long the names. */
@media (width > 48rem) {
  .guests :global(:is(th, td):not(:first-child)) { padding-inline: 0.4rem }
  .guests :global(td.wrap) { min-width: 7rem; overflow-wrap: anywhere }
}

/* Where the rows become cards, each has three lines: the names, the facts, and the buttons. */
@media (width <= 48rem) {
  /* data_table draws the rows, so a guest's is picked out by a cell that the headings' row lacks. */
  .guests :global(tr:has(.own-table)) {
    display: grid;
    grid-template-columns: repeat(3, max-content) minmax(0, 1fr);
    gap: 0.125rem 0.625rem;
    align-items: center;
    padding-block: 0.5rem;

    & > :global(td) {
      display: flex;
      grid-area: 2 / auto;
      align-items: baseline;
      gap: 0.3rem;
      width: auto;
      min-width: 0;
      min-height: 0;
      margin: 0;
      padding: 0;
      white-space: nowrap;

      &::before { position: static; width: auto; margin: 0; padding: 0 }
      &.fact::before { content: none }
      &.wrap { grid-area: 1 / 1 / auto / -1; contain: inline-size }
      &.own-table { grid-area: 3 / 1 / auto / -1; justify-self: start }
      &:last-child { grid-area: 3 / 1 / auto / -1; justify-self: end }
    }
  }
  b, small { overflow: hidden; text-overflow: ellipsis }
  b { flex: none; max-width: 100% }
}
