.shield { position: fixed; z-index: 2; width: 24px; height: 24px; translate: -50% -50%; }

/* The browser passes a touch on to any control that shows under the fingertip, which it takes to
   reach as far as 16 pixels. So this is that much wider each way. */
.wide { width: 56px; height: 56px; }
