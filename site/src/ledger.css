.ledger {
  position: fixed;
  top: 1rem;
  left: 1rem;
  width: 16.5rem;
  padding: 0.8rem 1rem;
  font-size: 0.8rem;
  font-variant-numeric: tabular-nums;
  pointer-events: none;
}

h1 { margin: 0 0 0.5rem; font-size: 1.3rem; font-style: italic; font-weight: 600; }

.bar { display: flex; height: 8px; overflow: hidden; border-radius: 4px; background: #f3bcc4; }
.bar span { transition: width 0.3s linear; }
.deep { background: #6d1550; }
.surface { background: #f7bd1e; }

dl { display: grid; gap: 0; margin: 0.5rem 0 0; }
dl div { display: flex; justify-content: space-between; }
dt, dd { margin: 0; color: inherit; font: inherit; }
dt::before { content: "●"; margin-right: 0.4em; color: var(--dot, transparent); }
dl div:nth-child(1) { --dot: #6d1550; }
dl div:nth-child(2) { --dot: #f7bd1e; }
dl div:nth-child(3) { --dot: #f3bcc4; }
dl div:nth-child(4) { margin-top: 2px; padding-top: 2px; border-top: 1px solid #e8c6cd; font-weight: 600; }

.census { margin: 0.4rem 0 0; font-size: 0.72rem; color: #86486c; }
.passage { margin: 0; font-weight: 600; }

@media (max-width: 640px), (max-width: 40em), (max-height: 480px) {
  .ledger { top: 0.5rem; left: 0.5rem; width: min(100% - 1rem, 23.5rem); padding: 0.35rem 0.8rem; font-size: 0.72rem; line-height: 1.2; }
  h1 { margin-bottom: 0.2rem; font-size: 1.05rem; }
  dl { grid-template-columns: repeat(4, auto); justify-content: space-between; margin-top: 0.3rem; }
  dl div { display: block; }
  dl div:nth-child(4) { margin: 0; padding: 0; border: 0; }
  dl div:nth-child(4) dt::before { content: none; }
  .census { margin-top: 0.1rem; }
}

/* style.css has the rows. */
@media (max-width: 640px), (max-width: 40em) {
  .ledger { position: relative; inset: auto; grid-area: ledger; width: min(100%, 23.5rem); }
}
