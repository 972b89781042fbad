.board { cursor: crosshair; touch-action: none; }
