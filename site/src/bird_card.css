.bird { padding: 0.6rem 1rem 0.8rem; font-size: 0.8rem; }
header { display: flex; align-items: center; justify-content: space-between; }
h2 { margin: 0; font-family: var(--font-heading); font-size: 1.1rem; font-style: italic; font-weight: 600; }
p { margin: 0; }

.meter { position: relative; height: 8px; margin: 0.6rem 0 0.4rem; border-radius: 4px; background: #f3bcc4; }
.catch { display: block; height: 100%; border-radius: 4px; background: #f7bd1e; transition: width 0.4s; }
.effort { position: absolute; top: -3px; width: 2px; height: 14px; background: #4c1238; }
.fat { margin-top: 0.4rem; }
