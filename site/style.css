@import "stet/look";

@palette { color: #0b6e8a }

:root {
  --font-size: 14px;
  --font-heading: "Iowan Old Style", "Palatino Linotype", Palatino, Georgia, "Liberation Serif", serif;
}

/* These are set again on the chart, which is dark even when the rest of the page is light. */
:root, .dark {
  --background: light-dark(#fffefb, #0a1922);
  --secondary: light-dark(#eef1f0, #173040);
  --border: light-dark(#e0e4e2, #1f3645);
  --easy: light-dark(#0b7d6e, #55e0c4);
  --busy: light-dark(#9a6200, #ffc555);
  --over: light-dark(#c42532, #ff7676);
  --cut-off: light-dark(#7a3fc4, #cfa9ff);
}

.level-idle { --level: light-dark(#5d7280, #86a3b3); }
.level-easy { --level: var(--easy); }
.level-busy { --level: var(--busy); }
.level-over { --level: var(--over); }
