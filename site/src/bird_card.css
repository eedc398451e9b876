.bird { position: fixed; top: 1rem; right: 1rem; width: 17.5rem; padding: 0.6rem 1rem 0.8rem; font-size: 0.8rem; }
header { display: flex; align-items: center; justify-content: space-between; }
h2 { margin: 0; font-family: var(--font-heading); font-size: 1.1rem; font-style: italic; font-weight: 600; }
p { margin: 0; }

.meter { position: relative; height: 8px; margin: 0.6rem 0 0.4rem; border-radius: 4px; background: #f3bcc4; }
.catch { display: block; height: 100%; border-radius: 4px; background: #f7bd1e; transition: width 0.4s; }
.effort { position: absolute; top: -3px; width: 2px; height: 14px; background: #4c1238; }
.fat { margin-top: 0.4rem; }

@media (max-width: 640px), (max-width: 40em), (max-height: 480px) {
  .bird { padding: 0.3rem 0.4rem 0.35rem 0.8rem; font-size: 0.72rem; line-height: 1.2; }
  h2 { font-size: 1.05rem; line-height: 1.2; }

  /* On a touch screen this is higher than the title, and mustn't make the card grow. */
  header button { margin-block: -0.5rem; }
  .lately { display: flex; flex-direction: row-reverse; justify-content: space-between; align-items: center; }
  .meter { flex: 1 0 2rem; max-width: 28%; margin: 0 0.4rem; }
  .fat { margin-top: 0; }
}

/* style.css has the rows. */
@media (max-width: 640px), (max-width: 40em) {
  .bird { position: relative; inset: auto; grid-area: card; align-self: end; width: auto; }
}

/* With no room for both, the card takes the ledger's place. style.css hides that. */
@media (max-width: 700px) and (max-height: 540px) {
  .bird { position: fixed; inset: 0.5rem auto auto 0.5rem; grid-area: auto; align-self: auto; width: 17.5rem; }
}
