#width { width: 6rem; }
