.steps { display: grid; grid-auto-flow: column; grid-auto-columns: 1fr; list-style: none; margin: 0; padding: 0 }
.steps li { --lamp: var(--primary); position: relative; display: grid; justify-items: center; align-content: start; margin: 0; text-align: center }
.steps li.extra { --lamp: var(--warning-mark) }
.steps li + li::before { content: ""; position: absolute; top: .75rem; right: calc(50% + 1.1rem); width: calc(100% - 2.2rem); border-top: 2px solid var(--border) }
.steps li.done + li::before { border-color: var(--primary) }
.steps strong { font-weight: 500 }
.steps small { color: var(--muted-foreground) }

.lamp { display: grid; place-items: center; width: 1.6rem; height: 1.6rem; margin-bottom: .35rem; border: 2px solid var(--input); border-radius: 50% }
.extra .lamp { border-color: var(--lamp); border-style: dashed }
.done .lamp { border: 0; background: var(--lamp); color: #04110b }
[aria-current] .lamp { border: 2px solid var(--lamp); box-shadow: 0 0 12px var(--lamp), inset 0 0 6px var(--lamp) }

.standing { display: inline-grid; justify-items: start; gap: .15rem }
