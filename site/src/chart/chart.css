.sea { position: relative; min-height: 0; }
#chart { width: 100%; height: 100%; overflow: visible; user-select: none; }
