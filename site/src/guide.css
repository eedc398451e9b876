h2 { outline: none; font-family: var(--font-heading); font-size: 1.4rem; font-style: italic; }
h3 { margin: 1rem 0 0; font-family: var(--font-heading); font-size: 1.1rem; font-style: italic; }
p, ul { margin: 0.7rem 0; }
ul { display: grid; gap: 0.3rem; padding: 0; list-style: none; }
li { display: flex; gap: 0.6rem; align-items: baseline; }
i { flex: none; width: 0.8rem; height: 0.8rem; border-radius: 50%; box-shadow: 0 0 0 1px rgb(76 15 69 / 0.3); }
button { margin-top: 0.8rem; }

.deep { background: #6d1550; }
.surface { background: #ffdc4e; }
.clockwise { background: #ffe2cf; }
.counter { background: #d9c0f5; }
.wake { background: #62d2c6; }
