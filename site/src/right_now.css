.right-now { display: grid; gap: 0.5rem; text-align: center }
.stack { --gap: 0.75rem }
p { margin-inline: auto }
b { overflow-wrap: anywhere }
h2 { font-size: 2rem; line-height: 1.15 }
.partner { font: 600 1.75rem/1.2 var(--font-heading); overflow-wrap: anywhere }

/* A round table from above, with a chair on each side. */
.table {
  position: relative;
  display: grid;
  place-content: center;
  width: 10rem;
  height: 10rem;
  margin-inline: auto;
  border-radius: 50%;
  background: var(--candle);
  box-shadow: 0 0 4rem #ffb86b55;
  color: #2e1027;
  font: 700 5rem/1 var(--font-sans);
}
.table small { color: inherit; font-size: 0.9rem; letter-spacing: 0.12em; text-transform: uppercase }
.table::before, .table::after {
  content: "";
  position: absolute;
  top: 3rem;
  width: 1rem;
  height: 4rem;
  border-radius: 0.5rem;
  background: #ffd9a066;
}
.table::before { left: -1.75rem }
.table::after { right: -1.75rem }
