.toolbar { display: flex; justify-content: space-between; margin-top: auto; }
