/* The seating only goes beside the guests if that leaves room for all of their columns. */
@media (width < 72rem) {
  .with-aside { grid-template-columns: minmax(0, 1fr) }
}
