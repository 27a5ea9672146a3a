@import "stet/look";

@palette { color: #0b6e8a }

:root {
  --font-size: 14px;
  --font-heading: "Iowan Old Style", "Palatino Linotype", Palatino, Georgia, "Liberation Serif", serif;
}

/* These are set again on the chart, which is dark even when the rest of the page is light. */
:root, .dark {
  --easy: light-dark(#0b7d6e, #55e0c4);
  --busy: light-dark(#9a6200, #ffc555);
  --over: light-dark(#c42532, #ff7676);
  --cut-off: light-dark(#7a3fc4, #cfa9ff);
}

.level-idle { --level: light-dark(#5d7280, #86a3b3); }
.level-easy { --level: var(--easy); }
.level-busy { --level: var(--busy); }
.level-over { --level: var(--over); }
