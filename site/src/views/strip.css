.strip { padding: 0 24px 6px; border-bottom: 1px solid var(--border); background: var(--background); overflow-x: clip; }

.legend { display: flex; align-items: center; gap: 16px; height: 32px; margin: 0 -8px 4px -5px; font-size: 12px; white-space: nowrap; }
.segmented { flex: none; margin-left: auto; }
.key { display: flex; align-items: center; gap: 6px; }
.key::before { content: ""; width: 10px; height: 10px; }
.new-key::before { border-radius: 50%; background: conic-gradient(var(--new) 0 33%, var(--warn) 0 66%, var(--error) 0); }
.silence-key::before { border: 1px solid var(--silence); background: var(--hatching); }
.surge-key::before { background: conic-gradient(at 50% 62%, var(--routine) 0 33%, var(--warn) 0 66%, var(--error) 0); clip-path: polygon(50% 0, 100% 100%, 0 100%); }
.readout { overflow: hidden; text-overflow: ellipsis; font-variant-numeric: tabular-nums; }
.pattern { font-family: var(--mono); }

.pointable { cursor: crosshair; touch-action: pan-y; }
.has-surges { margin-top: 22px; }
.overlay { position: absolute; inset-block: 18px; pointer-events: none; }
.viewport { min-width: 4px; border: 1px solid #fff4; border-radius: 3px; background: #ffffff12; }
.found { position: absolute; top: 19px; width: 100%; height: 7px; stroke: var(--found); pointer-events: none; }
.pointed { border-left: 1px dashed #fff8; }
.selection { border-left: 2px solid #fff; }

.bookmarked { background: color-mix(in srgb, var(--bookmark) 14%, transparent); }
.bookmark { bottom: 0; border-left: 2px solid var(--bookmark); }

.bookmark b {
  position: absolute;
  bottom: 0;
  width: 17px;
  border-radius: 0 4px 4px 0;
  background: var(--bookmark);
  color: var(--background);
  font-size: 11px;
  line-height: 17px;
  text-align: center;
}

.bookmark-a b { right: 100%; border-radius: 4px 0 0 4px; }

@media (width < 760px), (height < 640px) {
  .strip { --plot-height: 132px; }
  .legend { gap: 10px; font-size: 11px; }
  .segmented button { padding-inline: 6px; font-size: 11px; }
}

/* A phone has no room for a third key beside the axis buttons. */
@media (width < 760px) {
  .legend:has(.surge-key) { flex-wrap: wrap; row-gap: 4px; height: auto; min-height: 32px; }
}
