.legend {
  display: grid;
  grid-template-rows: auto auto;
  grid-auto-flow: column;
  gap: 0 18px;
  margin: 0 0 0 auto;
  padding: 0;
  list-style: none;
  color: var(--dim);
  font-size: 11px;
  white-space: nowrap;
}

.legend li { display: flex; align-items: center; gap: 6px; margin: 0 }
i { width: 20px; height: 11px }
.amber { height: 0; border-top: 4px solid var(--amber) }
.red { height: 0; border-top: 4px dashed var(--red) }
.projected { height: 0; border-top: 2px dotted var(--dim) }
.finish { width: 8px; height: 8px; margin-inline: 6px; rotate: 45deg; background: var(--text) }

@media (width < 1380px) {
  .legend { display: flex; flex: 1 1 100%; flex-wrap: wrap; order: 2; margin-top: 4px }
}

.help { width: min(860px, 100vw - 24px); max-width: none; background: var(--panel) }
header { display: flex; align-items: center; justify-content: space-between }
h2 { margin: 0 }
.parts { display: flex; flex-wrap: wrap; align-items: start; gap: 8px 40px; margin-top: 12px }
.parts > div { flex: 1 1 300px }
p { margin: 0 0 12px; color: var(--soft-text) }
b { color: var(--text) }
