dl { display: grid; grid-template-columns: 1fr 1fr; gap: 1rem; margin: 0 }
dl div { display: grid; grid-template-columns: 1fr auto; align-items: baseline; padding-top: .25rem }
.best { border-top: 4px solid; color: var(--best) }
.worst { border-top: 4px dashed; color: var(--worst) }
dt { color: inherit; font-weight: 600 }
dd { grid-column: 1 / -1; margin: 0; color: var(--muted-foreground); font-size: .82rem; line-height: 1.3 }
.figure { grid-column: 2; color: inherit; font-size: 1.6rem; font-weight: 700 }

.gauge { display: flex; margin: .25rem 0; padding: 0; border-radius: 4px; background: var(--ink); list-style: none }
li { display: grid; flex: 1; place-content: center; height: 1.5rem; margin: 0; padding: 0 2px; color: #8d9ab8; font-size: .8rem }
.within { background: var(--puddle); color: white }

.wanted span {
  display: grid;
  place-items: center;
  width: 2rem;
  height: 2rem;
  border-radius: 50%;
  background: white;
  color: var(--ink);
  font-size: 1.1rem;
  font-weight: 700;
}

[data-verdict=met] .wanted span { background: var(--met) }
[data-verdict=broken] .wanted span { background: var(--broken); color: white }

p { margin: 0 }
