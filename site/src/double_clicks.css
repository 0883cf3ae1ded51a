.shield { position: fixed; z-index: 10; width: 3rem; height: 3rem; translate: -50% -50%; }
