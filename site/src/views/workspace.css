.workspace { display: flex; flex-direction: column; }
.body { display: grid; flex: 1; grid-template: minmax(0, 1fr) / minmax(0, 1fr); min-height: 14rem; }
