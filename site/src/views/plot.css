.plot { position: relative; height: var(--plot-height, 188px); user-select: none; }

svg { position: absolute; left: 0; width: 100%; overflow: visible; }
.volume { top: 20px; height: calc((100% - 40px) * 0.33); }
.volume path { fill: var(--level); shape-rendering: crispEdges; }
.volume .level-routine { opacity: 0.45; }
.lanes { bottom: 20px; height: calc((100% - 40px) * 0.63); }
.lanes path { stroke: var(--level); stroke-width: 2px; vector-effect: non-scaling-stroke; shape-rendering: crispEdges; }
.lanes .surging { stroke-width: 9px; stroke-linecap: round; opacity: 0.6; shape-rendering: auto; }

.gap {
  position: absolute;
  inset-block: 20px;
  min-width: 3px;
  border-inline: 1px solid var(--silence);
  background: var(--hatching), var(--background);
}

.mark { position: absolute; inset-block: 9px 20px; border-left: 1px solid color-mix(in srgb, var(--level) 28%, transparent); }
.mark.level-routine { --level: var(--new); }

.pin {
  position: absolute;
  min-width: 13px;
  height: 13px;
  min-height: 0;
  padding: 0 3px;
  border-radius: 7px;
  background: var(--level);
  color: var(--background);
  font: 700 9.5px/13px var(--font-sans);
  text-align: center;
  white-space: nowrap;
  translate: -50% -50%;
}

.tick { position: absolute; bottom: 0; color: var(--muted-foreground); font-size: 11px; line-height: 15px; white-space: nowrap; translate: -50%; }

@media (width < 760px) {
  .tick:nth-of-type(even) { display: none; }
  .pin { scale: 0.8; }
}
