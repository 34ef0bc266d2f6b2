.best { border-color: #3d7a58; outline: none }
header { display: flex; align-items: center; justify-content: space-between; margin: -6px -8px -6px 0 }
.caveat { color: var(--amber) }
.left-over { color: var(--red) }
.also { color: var(--good) }
.hint, .reason { color: var(--dim) }
.hint { font-size: 12px }

.share {
  display: grid;
  grid-template-columns: auto 1fr;
  align-items: baseline;
  gap: 1px 8px;
  padding-top: 5px;
  border-top: 1px solid var(--line);
}

.share h3 { margin: 0; color: var(--crew); font-size: 14px }
.prospect { color: var(--dim); text-align: end }
.taken { grid-column: 1 / -1 }

h3.eyebrow { margin-top: 6px }

.steps { display: flex; flex-wrap: wrap; align-items: baseline; gap: 4px; margin: 0; padding: 0; list-style: none }
.steps li { margin: 0; color: var(--dim); font-size: 12px }
.steps button { padding: 3px 5px; border: 1px solid var(--done); border-radius: 12px; color: var(--soft-text); font-size: 12px }
.steps button:hover { background: var(--line) }
.steps b { color: var(--text) }
