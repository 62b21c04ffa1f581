.shield { position: fixed; z-index: 1; width: 3rem; height: 3rem; translate: -50% -50%; }
