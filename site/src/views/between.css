.between { display: grid; grid-template-columns: minmax(0, 1fr); gap: 12px; padding: 12px 16px; }
p { margin: 0; }

.ends { display: flex; flex-wrap: wrap; gap: 6px; }
.ends button { flex: 1 0 auto; justify-content: start; font-size: 12px; }
.ends b { color: var(--bookmark); }

.elapsed { display: flex; align-items: center; gap: 4px; }
.elapsed p { display: flex; flex: 1; flex-wrap: wrap; align-items: baseline; gap: 0 10px; }
.elapsed strong { font-size: 24px; letter-spacing: -0.02em; }

h3 { display: flex; align-items: center; gap: 6px; margin: 0 0 2px; font-size: 13px; }
.finding { display: block; width: calc(100% + 16px); margin-inline: -8px; padding: 6px 8px; text-align: left; cursor: pointer; }
.finding:hover { background: var(--muted); }
