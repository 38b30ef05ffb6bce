.toolbar {
  display: flex;
  flex-wrap: wrap;
  align-items: center;
  gap: 6px 16px;
  padding: 8px 16px;
  border-bottom: 1px solid var(--border);
}

.steps { display: flex; align-items: center; gap: 4px; }

.tally-bar {
  display: flex;
  justify-content: space-between;
  gap: 16px;
  padding: 6px 16px;
  border-top: 1px solid var(--border);
  font-size: 12.5px;
  white-space: nowrap;
}

.sum { font-weight: 600; font-variant-numeric: tabular-nums; }
.mutes { display: flex; flex: none; align-items: baseline; gap: 8px; margin-right: auto; }
.meaning { overflow: hidden; text-overflow: ellipsis; }

@media (width < 760px) {
  .toolbar { gap: 6px; padding-inline: 10px; }
  .tally-bar { flex-wrap: wrap; row-gap: 2px; }
  .segmented { width: 100%; }
  .segmented button { flex: auto; padding-inline: 4px; }
}
