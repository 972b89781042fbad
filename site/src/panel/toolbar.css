.toolbar { display: flex; justify-content: space-between; margin-top: auto; }

/* This takes up the panel's spare height instead, so that the toolbar stays where it was. */
.back { flex: none; align-self: center; margin: auto 0 -0.7rem; }
.back + .toolbar { margin-top: 0; }
