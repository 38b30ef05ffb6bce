.search { display: flex; flex: 1 1 12rem; flex-direction: row; align-items: center; gap: 2px; max-width: none; }
input { flex: 1; width: 0; min-width: 4rem; height: 30px; min-height: 0; }
.match-count { padding-inline: 6px; color: var(--found); font-size: 12.5px; font-weight: 600; white-space: nowrap; }
