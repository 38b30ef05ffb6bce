.kinds-table { max-height: 100%; margin: 0; padding: 0; border: 0; border-radius: 0; }
.kinds-table :global(:is(td, th)) { padding: 5px 4px; font-size: 12px; }
.kinds-table :global(:is(td, th):first-child) { padding-left: 16px; }
.kinds-table :global(:is(td, th):last-child) { padding-right: 8px; }
.kinds-table :global(tr:has(.muted-tag)) { --row-background: var(--muted); }
.kinds-table :global(tr:has([aria-pressed="true"])) { --row-background: color-mix(in srgb, var(--found) 12%, var(--background)); }
.pick { display: block; width: 100%; cursor: pointer; }
