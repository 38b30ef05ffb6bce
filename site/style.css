@import "stet/look";

@palette { color: #0d8f7f; gray: cool }

/* Each color means one thing, in the strip, the listing and the side panel alike. */
:root, .dark {
  --routine: light-dark(#5b6f8f, #6f86ad);
  --warn: light-dark(#8f5a00, #f0b94d);
  --error: light-dark(#c22a3a, #ff7a85);
  --new: light-dark(#077d6d, #3fe0c0);
  --silence: light-dark(#6d43c9, #b9a0ff);
  --bookmark: light-dark(#1764d8, #6cb2ff);
  --found: light-dark(#c2258f, #ff8fe0);
  --hatching: repeating-linear-gradient(
    135deg, color-mix(in srgb, var(--silence) 38%, transparent) 0 2px, transparent 2px 7px
  );
  --mono: ui-monospace, "SF Mono", "Cascadia Mono", Menlo, Consolas, "DejaVu Sans Mono", monospace;
}

.level-routine { --level: var(--routine); }
.level-warning { --level: var(--warn); }
.level-error { --level: var(--error); }

.app { display: grid; grid-template: auto minmax(0, 1fr) / minmax(0, 1fr); height: 100dvh; }

.top-bar { display: flex; align-items: center; gap: 12px; height: 46px; padding: 0 16px; background: var(--background); }
.top-bar h1 { display: flex; align-items: center; gap: 8px; margin: 0; font-size: 15px; white-space: nowrap; }
.top-bar h1 svg { color: var(--new); }
.top-bar .end { margin-left: auto; }
.log-name { overflow: hidden; text-overflow: ellipsis; white-space: nowrap; }

.open-dialog, .help-dialog { width: 46rem; }
