.ledger {
  padding: 0.8rem 1rem;
  font-size: 0.8rem;
  font-variant-numeric: tabular-nums;
  pointer-events: none;
}

h1 { margin: 0 0 0.5rem; font-size: 1.3rem; font-style: italic; font-weight: 600; }

.bar { display: flex; height: 8px; overflow: hidden; border-radius: 4px; background: #f3bcc4; }
.bar span { transition: width 0.3s linear; }
.deep { background: #6d1550; }
.surface { background: #f7bd1e; }

dl { display: grid; gap: 0; margin: 0.5rem 0 0; }
dl div { display: flex; justify-content: space-between; }
dt, dd { margin: 0; color: inherit; font: inherit; }
dt::before { content: "●"; margin-right: 0.4em; color: var(--dot, transparent); }
dl div:nth-child(1) { --dot: #6d1550; }
dl div:nth-child(2) { --dot: #f7bd1e; }
dl div:nth-child(3) { --dot: #f3bcc4; }
dl div:nth-child(4) { margin-top: 2px; padding-top: 2px; border-top: 1px solid #e8c6cd; font-weight: 600; }

.census { margin: 0.4rem 0 0; font-size: 0.72rem; color: #86486c; }
.passage { margin: 0; font-weight: 600; }
