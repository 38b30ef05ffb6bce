.listing { height: 100%; overflow: auto; outline-offset: -2px; background: var(--card); font: 12.5px/22px var(--mono); }

.line { position: relative; display: flex; min-height: 22px; padding-right: 12px; }
.line:hover { background: color-mix(in srgb, var(--foreground) 4%, transparent); }
.line.selected { background: color-mix(in srgb, var(--new) 14%, transparent); }
.line-number { flex: none; min-width: 8ch; color: var(--muted-foreground); text-align: right; user-select: none; }
.flag { flex: 0 0 46px; text-align: center; user-select: none; }

.rail { position: absolute; inset: 0 auto 0 0; width: 12px; min-height: 0; border-radius: 0; cursor: pointer; }
.rail { border-left: 5px solid color-mix(in srgb, var(--routine) 45%, transparent); }
.rail:hover { border-left-color: var(--foreground); }

.letters { display: flex; flex: 0 0 52px; gap: 2px; padding: 2px 0 0 14px; user-select: none; }

.letters button {
  justify-content: center;
  width: 18px;
  height: 18px;
  min-height: 0;
  border: 1px solid var(--bookmark);
  border-radius: 4px;
  color: var(--bookmark);
  font: 700 11px var(--font-sans);
  text-align: center;
  visibility: hidden;
  cursor: pointer;
}

.line:is(:hover, .selected) .letters button { visibility: visible; }
.letters button[aria-pressed="true"] { background: var(--bookmark); color: var(--background); visibility: visible; }

.new, .surge {
  padding: 1px 5px;
  border-radius: 4px;
  background: var(--new);
  color: var(--background);
  font: 700 9.5px var(--font-sans);
  letter-spacing: 0.04em;
  text-transform: uppercase;
}

.line:not(.level-routine) .new { background: var(--level); }
.surge { padding-inline: 2px; background: var(--level); letter-spacing: 0; }

.surge-note {
  display: flex;
  align-items: center;
  gap: 6px;
  margin: 0;
  padding: 3px 12px 3px calc(52px + 46px + 8ch);
  background: color-mix(in srgb, var(--level) 10%, transparent);
  color: var(--level);
  font: 600 12px/18px var(--font-sans);
}

.text { flex: 1; min-width: 0; white-space: pre-wrap; overflow-wrap: anywhere; tab-size: 4; }
.line:not(.level-routine) .text { color: var(--level); }
.continued .text { padding-left: 12px; border-left: 2px solid color-mix(in srgb, var(--level) 40%, transparent); }
.stamp { color: var(--muted-foreground); }
mark { padding: 0; border-radius: 2px; background: color-mix(in srgb, var(--found) 28%, transparent); color: var(--foreground); }

.silence {
  margin: 0;
  padding: 9px;
  background: var(--hatching);
  color: var(--silence);
  font: 600 13px/22px var(--font-sans);
  text-align: center;
}

.silence span {
  display: inline-flex;
  align-items: center;
  gap: 6px;
  padding: 0 12px;
  border-radius: 11px;
  background: var(--background);
}

/* On a phone, an entry's number goes above its text. */
@media (width < 760px) {
  .listing { font-size: 11.5px; }
  .line { flex-wrap: wrap; min-height: 0; padding-left: 14px; }
  .line-number { min-width: 0; }
  .surge-note { padding-left: 14px; }
  .letters { order: 1; margin-left: auto; }
  .text { order: 2; flex-basis: 100%; line-height: 17px; }
  .continued :is(.letters, .line-number, .flag) { display: none; }
}
