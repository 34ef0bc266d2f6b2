.last-calls { width: min(1000px, 100vw - 24px); max-width: none; background: var(--panel) }
header { display: flex; align-items: center; justify-content: space-between }
h2 { margin: 0 }
p { max-width: 80ch; color: var(--dim) }

.ribbon { position: relative; min-width: min(320px, 30vw); height: 12px; background: var(--line) }
.ribbon span { position: absolute; inset-block: 0; background: var(--tone) }
.ribbon i { position: absolute; inset-block: -4px; width: 2px; background: var(--text) }
