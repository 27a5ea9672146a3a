.sea {
  position: relative;
  min-height: 0;
  color: #dcebf2;
  background:
    linear-gradient(#ffffff08 1px, transparent 1px) center / 80px 80px,
    linear-gradient(90deg, #ffffff08 1px, transparent 1px) center / 80px 80px,
    radial-gradient(ellipse at 45% 45%, #0e3d56, #071f2e);
}

#chart { width: 100%; height: 100%; overflow: visible; user-select: none; }
