@import "stet/look";
@import "./layout.css";
@palette { color: #a3215a }

:root { --radius: 14px; --font-heading: "Iowan Old Style", Palatino, Georgia, serif; }
html, body { height: 100%; overflow: hidden; background: #f07d97; }
canvas { position: fixed; inset: 0; width: 100%; height: 100%; touch-action: none; cursor: crosshair; }

/* Everything that floats over the lake is a slab of salt. */
.glass {
  color: #4c1238;
  background: rgb(255 247 241 / 0.93);
  border-radius: 18px;
  box-shadow: 0 4px 22px rgb(76 15 69 / 0.28);
}

.notice { position: fixed; inset: 0; margin: auto; width: fit-content; height: fit-content; padding: 1rem 1.5rem; }

.toolbar { pointer-events: none; user-select: none; }
.buttons { display: flex; gap: 2px; padding: 5px; pointer-events: auto; }
.buttons button { color: inherit; }
.buttons [aria-pressed="true"] { color: #fff7f1; background: #a3215a; }

.hint {
  margin: 0;
  padding: 0.2rem 0.8rem;
  font-size: 0.85rem;
  text-align: center;
  color: #fff7f1;
  background: rgb(76 15 69 / 0.8);
  border-radius: 1rem;
}
