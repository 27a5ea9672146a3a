.app { display: grid; grid-template: auto minmax(0, 1fr) / minmax(0, 1fr) clamp(24rem, 31vw, 32rem); height: 100dvh; }

.stage {
  display: grid;
  grid-template: auto minmax(0, 1fr) auto auto / minmax(0, 1fr);
  color: #dcebf2;
  background:
    linear-gradient(#ffffff07 1px, transparent 1px) center / 80px 80px,
    linear-gradient(90deg, #ffffff07 1px, transparent 1px) center / 80px 80px,
    radial-gradient(ellipse at 45% 48%, #0e3d56, #071f2e);
}

/* On a narrow screen, the panel goes under the chart and the whole page scrolls. */
@media (width < 1000px) {
  .app { display: block; height: auto; }
  .stage { grid-template-rows: auto calc(62vw + 5.5rem) auto auto; }
  .app:has(#inspector) { padding-bottom: 45dvh; }
}

@media (width >= 1000px) {
  .app { min-height: 36rem; }
}
