/* Where the panels go in each window. Every media query of the page is in this file.

   There are two layouts, Corners and Rows, and three changes that save room in a small window.

   What      When                                    Why
   Corners   The window isn't narrow                 The middle of the lake stays clear
   Rows      It's narrow                             The ledger and the card don't fit side by side
   Compact   It's narrow, or up to 480 high          At full size they'd cover too much of the lake
   Phone     It's up to 640 wide                     The zoom buttons don't fit beside the tools
   Tiny      It's up to 700 wide and up to 540 high  The ledger and the card don't both fit

   A narrow window is up to 640 pixels or 40em wide. An em here is the viewer's font size, so with a
   large font more windows are narrow.

   The panels' own sheets come after this one, so the selectors that change their looks begin with
   `main` or the panel's class, to outrank them. */

main { position: fixed; inset: 0; display: grid; padding: 0.5rem 0.5rem 1rem; }

/* The canvas would be drawn over a panel that had no position. */
.ledger, .bird, .hint, .buttons { position: relative; }
.ledger { grid-area: ledger; --ledger-width: 16.5rem; }
.bird { grid-area: card; }

/* Corners. The toolbar is centered below. The zoom buttons put themselves at the bottom right. */
main {
  grid-template:
    "ledger .    ." 0.5rem
    "ledger card ." 1fr / minmax(0, 1fr) 17.5rem 0.5rem;
  align-items: start;
}

.ledger { width: var(--ledger-width); margin: 0.5rem; }
.toolbar { position: fixed; inset: auto 0.75rem 1rem; display: grid; gap: 0.5rem; justify-items: center; }

/* Rows. Each panel has its own, so none has to know how high another is. */
@media (max-width: 640px), (max-width: 40em) {
  main {
    grid-template:
      "ledger ledger ledger"
      "card   card   card" minmax(0, 1fr)
      "hint   hint   hint"
      ".      tools  zoom" / 1fr auto 1fr;
    align-items: end;
  }

  .ledger { width: min(100%, var(--ledger-width)); }
  .toolbar { display: contents; }
  main .hint { grid-area: hint; justify-self: center; margin: 0.4rem 1rem 0; padding-block: 0.15rem; font-size: 0.75rem; line-height: 1.2; text-wrap: balance; }

  /* The tools share out what room there is, so they fit in a wider typeface too. */
  main .buttons { grid-area: tools; min-width: min(19rem, 100vw - 1rem); margin-top: 0.4rem; padding: 3px; }
  .buttons button:not(.icon) { flex: auto; gap: 0.25rem; padding-inline: 0.15rem; font-size: 0.875rem; }
  .zoomable-buttons { position: relative; inset: auto; grid-area: zoom; justify-self: end; margin: 0 0 3px 0.4rem; }
}

/* Compact. The ledger's figures go side by side, and the card's meter goes beside its words. */
@media (max-width: 640px), (max-width: 40em), (max-height: 480px) {
  main .ledger { --ledger-width: 23.5rem; margin: 0; padding: 0.35rem 0.8rem; font-size: 0.72rem; line-height: 1.2; }
  .ledger h1 { margin-bottom: 0.2rem; font-size: 1.05rem; }
  .ledger dl { grid-template-columns: repeat(4, auto); justify-content: space-between; margin-top: 0.3rem; }
  .ledger dl div { display: block; }
  .ledger dl div:nth-child(4) { margin: 0; padding: 0; border: 0; }
  .ledger dl div:nth-child(4) dt::before { content: none; }
  .ledger .census { margin-top: 0.1rem; }

  main .bird { padding: 0.3rem 0.4rem 0.35rem 0.8rem; font-size: 0.72rem; line-height: 1.2; }
  .bird h2 { font-size: 1.05rem; line-height: 1.2; }

  /* On a touch screen this is higher than the title, and mustn't make the card grow. */
  .bird header button { margin-block: -0.5rem; }
  .bird .lately { display: flex; flex-direction: row-reverse; justify-content: space-between; align-items: center; }
  .bird .meter { flex: 1 0 2rem; max-width: 28%; margin: 0 0.4rem; }
  .bird .fat { margin-top: 0; }
}

/* Phone. It can pinch instead, and with a touch screen it has no keys for the guide to list. */
@media (max-width: 640px) {
  .zoomable-buttons { display: none; }

  @media (pointer: coarse) {
    dialog .keys { display: none; }
  }
}

/* Tiny. In either layout, a bird's card takes the ledger's place. */
@media (max-width: 700px) and (max-height: 540px) {
  main:has(.bird) .ledger { display: none; }
  .bird { position: fixed; top: 0.5rem; left: 0.5rem; width: 17.5rem; }
}
