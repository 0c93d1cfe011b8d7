.keypad { display: flex; flex-wrap: wrap; align-items: center; justify-content: space-between; gap: 0.75rem; padding: 0.75rem 1.25rem; background: #0006 }
.lengths { display: grid; flex: 1 1 44rem; grid-template-columns: repeat(auto-fill, minmax(6.5rem, 1fr)); gap: 0.4rem }

.key { display: grid; gap: 0; height: auto; padding: 0.4rem 0.25rem; border: 0; border-bottom: 4px solid var(--grade); background: #ffffff1a }
.key:hover:enabled { background: #ffffff33 }
.key b { font-size: 1.1rem }
.key small { color: #d5e2d8; font-size: 0.75rem; font-weight: 400 }
