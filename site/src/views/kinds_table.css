.kinds-table { max-height: 100%; border: 0; border-radius: 0; }
.kinds-table :global(:is(td, th)) { padding-block: 4px; font-size: 12px; }
.kinds-table :global(td:first-child) { width: 100%; min-width: 0; padding-left: 16px; }
.kinds-table :global(th:first-child) { padding-left: 16px; }
.kinds-table :global(tr:has([aria-pressed="true"])) { --row-background: color-mix(in srgb, var(--found) 12%, var(--background)); }
.pick { display: block; width: 100%; cursor: pointer; }
