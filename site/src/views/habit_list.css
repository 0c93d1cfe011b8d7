ul { display: grid; grid-template-columns: repeat(auto-fit, minmax(17rem, 1fr)); gap: 0.75rem 2rem; margin: 0; padding: 0; list-style: none }
li { display: grid; grid-template-columns: 1fr auto; align-items: center; gap: 1rem; margin: 0 }
li p { display: flex; align-items: center; gap: 0.5rem }
li b { font-weight: 600 }

.bar { height: 6px; margin-block: 0.2rem; overflow: hidden; border-radius: 3px; background: #86d17c }
.bar div { height: 100%; background: #c2371d }

.panel.lessons { grid-template-columns: repeat(auto-fit, minmax(14rem, 1fr)); gap: 1rem 2rem; background: light-dark(#fff6ec, #261e17) }
.panel.lessons h2 { font-size: 1rem }
