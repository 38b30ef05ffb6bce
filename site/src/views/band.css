.band {
  display: flex;
  height: 26px;
  border-block: 1px solid color-mix(in srgb, var(--border) 60%, transparent);
  background: color-mix(in srgb, var(--muted) 75%, transparent);
  color: var(--muted-foreground);
  font: 12px var(--font-sans);
  white-space: nowrap;
}

button { min-height: 0; border-radius: 0; outline-offset: -2px; white-space: nowrap; cursor: pointer; }
button:hover { background: color-mix(in srgb, var(--foreground) 8%, transparent); }

.unfold { display: flex; flex: 1; align-items: center; justify-content: start; gap: 10px; min-width: 0; padding-left: 135px; overflow: hidden; }
.band-count { min-width: 5.5rem; font-weight: 600; }
.tally { color: var(--level); }
.gist { overflow: hidden; text-overflow: ellipsis; }
.pattern { font: 11px var(--mono); }
.peek { padding: 0 10px; color: var(--primary-text); }

@media (width < 760px) {
  .unfold { gap: 6px; padding-left: 12px; }
  .band-count { min-width: auto; }
  .gist, .lasting { display: none; }
  .peek { padding: 0 6px; }
}
