.handle { outline: none; cursor: pointer; }
.handle:hover :global(.ring) { stroke: #ffffff66; }
.handle[aria-pressed="true"] :global(.ring) { stroke: #fff; }
.handle:focus-visible :global(.ring) { stroke: #fff; stroke-dasharray: 5 3; }
.handle :global(.ring) { fill: transparent; stroke-width: 2.5; }
