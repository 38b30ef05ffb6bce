.workspace { display: flex; flex-direction: column; overflow-y: auto; }
.body { display: grid; flex: 1; grid-template: minmax(0, 1fr) / minmax(0, 1fr); min-height: 14rem; }
.column { display: grid; grid-template: auto minmax(0, 1fr) / minmax(0, 1fr); height: 100%; }

.side-tabs { height: 47px; margin: 0; padding-inline: 16px; }
.side-content { margin: 0; padding: 0; overflow: auto; }
