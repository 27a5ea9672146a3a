.sea { position: relative; min-height: 0; }
#chart { width: 100%; height: 100%; overflow: visible; user-select: none; touch-action: none; }
#chart.placing { cursor: crosshair; }
.loose { stroke: #e3c58f; stroke-width: 3; stroke-dasharray: 8 6; pointer-events: none; }
