/* In a box of its own, a name stays on one line with its number if it can, and a stray mark of
   direction in it can't reach the arrow. A box isn't underlined with its text unless it's told to. */
bdi { display: inline-block; }
span, bdi { text-decoration: inherit; }
