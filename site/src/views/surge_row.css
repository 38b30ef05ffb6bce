.surge-row { position: absolute; inset: auto 0 100%; height: 18px; }

.surge-mark {
  position: absolute;
  bottom: 0;
  width: 15px;
  height: 13px;
  background: var(--level);
  color: var(--background);
  font: 700 9.5px/12px var(--font-sans);
  text-align: center;
  white-space: nowrap;
  clip-path: polygon(50% 0, 100% 100%, 0 100%);
  translate: -50%;
}

/* This has to fit in surge_mark_width, in minimap.stet. */
.counted { width: 24px; height: 18px; padding-top: 6px; clip-path: polygon(50% 0, 100% 50%, 100% 100%, 0 100%, 0 50%); }
