.lengths { display: grid; flex: 1 1 32rem; grid-template-columns: repeat(auto-fit, minmax(5rem, 1fr)); gap: 0.3rem }

.key { display: grid; gap: 0; height: auto; padding: 0.4rem 0; border: 0; border-bottom: 4px solid var(--grade); background: #ffffff1a }
.key:hover:enabled { background: #ffffff33 }
.key b { font-size: 1.1rem }
.key small { color: #d5e2d8; font-size: 0.7rem; font-weight: 400 }
