/* Tighter than a usual table, so that the door's buttons stay in view beside the seating. */
@media (width > 48rem) {
  .guests :global(:is(th, td):not(:first-child)) { padding-inline: 0.4rem }
  .guests :global(td.wrap) { min-width: 7rem }
}
