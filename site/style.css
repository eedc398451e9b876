@import "stet/look";
@palette { color: #a3215a }

:root { --radius: 14px; --font-heading: "Iowan Old Style", Palatino, Georgia, serif; }
html, body { height: 100%; overflow: hidden; background: #f07d97; }
main { position: fixed; inset: 0; }
canvas { position: fixed; inset: 0; width: 100%; height: 100%; touch-action: none; cursor: crosshair; }

/* Everything that floats over the lake is a slab of salt. */
.glass {
  color: #4c1238;
  background: rgb(255 247 241 / 0.93);
  border-radius: 18px;
  box-shadow: 0 4px 22px rgb(76 15 69 / 0.28);
}

.notice { position: fixed; inset: 0; margin: auto; width: fit-content; height: fit-content; padding: 1rem 1.5rem; }

.toolbar {
  position: fixed;
  inset: auto 0.75rem 1rem;
  display: grid;
  gap: 0.5rem;
  justify-items: center;
  pointer-events: none;
  user-select: none;
}

.buttons { display: flex; gap: 2px; padding: 5px; pointer-events: auto; }
.buttons button { color: inherit; }
.buttons [aria-pressed="true"] { color: #fff7f1; background: #a3215a; }

.hint {
  margin: 0;
  padding: 0.2rem 0.8rem;
  font-size: 0.85rem;
  text-align: center;
  color: #fff7f1;
  background: rgb(76 15 69 / 0.8);
  border-radius: 1rem;
}

/* In a narrow window the panels are stacked, each in its own row, so none has to know how high
   another is. An em here is the viewer's font size, so with a large font more windows are narrow. */
@media (max-width: 640px), (max-width: 40em) {
  main {
    display: grid;
    grid-template:
      "ledger ledger ledger"
      "card   card   card" minmax(0, 1fr)
      "hint   hint   hint"
      ".      tools  zoom" / 1fr auto 1fr;
    padding: 0.5rem 0.5rem 1rem;
  }

  .toolbar { display: contents; }
  .hint, .buttons { position: relative; margin-top: 0.4rem; }
  .hint { grid-area: hint; justify-self: center; margin-inline: 1rem; padding-block: 0.15rem; font-size: 0.75rem; line-height: 1.2; text-wrap: balance; }

  /* The tools share out what room there is, so they fit in a wider typeface too. */
  .buttons { grid-area: tools; min-width: min(19rem, 100vw - 1rem); padding: 3px; }
  .buttons button:not(.icon) { flex: auto; gap: 0.25rem; padding-inline: 0.15rem; font-size: 0.875rem; }
  .zoomable-buttons { position: relative; inset: auto; grid-area: zoom; place-self: end; margin: 0 0 3px 0.4rem; }
}

/* A phone has no room for these beside the tools, and can pinch instead. */
@media (max-width: 640px) {
  .zoomable-buttons { display: none; }
}

/* In a window this small, a bird's card takes the ledger's place. */
@media (max-width: 700px) and (max-height: 540px) {
  main:has(.bird) .ledger { display: none; }
}
