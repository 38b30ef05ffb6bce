.kind { display: block; width: 100%; }

.pattern {
  display: -webkit-box;
  overflow: hidden;
  font: 11.5px/16px var(--mono);
  text-align: left;
  white-space: normal;
  overflow-wrap: anywhere;
  -webkit-box-orient: vertical;
  -webkit-line-clamp: 3;
}

.kind:not(.level-routine) .pattern { color: var(--level); }
svg { display: block; width: 100%; height: 4px; margin-block: 3px; background: var(--muted); stroke: var(--level); }
