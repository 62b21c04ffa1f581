.shield { all: unset; position: fixed; width: 3rem; height: 3rem; translate: -50% -50%; }
