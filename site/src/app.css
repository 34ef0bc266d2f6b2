.wall {
  display: grid;
  grid-template: auto minmax(0, 1fr) auto / minmax(0, 1fr);
  gap: 10px;
  height: 100dvh;
  min-height: 700px;
  padding: 10px 14px;
  background: var(--wall);
  color: var(--text);
}

header { display: flex; align-items: center; gap: 8px 28px; padding: 0 4px }
hgroup { display: grid; gap: 0 }
h1 { margin: 0; font-size: 20px; line-height: 1.2; white-space: nowrap }
.shifts { border: 0; box-shadow: none; margin: 0 }
.shifts :global([role="tab"]) { height: auto; padding-block: 2px 6px }
.shift { display: grid; text-align: start; line-height: 1.25 }
.shift small { font-size: 11px; color: var(--dim) }
.tools { display: flex; gap: 6px }

.room {
  display: grid;
  grid-template: minmax(0, 1fr) / minmax(0, 1fr) clamp(300px, 22vw, 400px);
  gap: 10px;
  margin: 0;
  padding: 0;
}

main {
  display: grid;
  grid-auto-flow: column;
  grid-auto-columns: minmax(0, 1fr);
  gap: 10px;
  min-height: 0;
}

aside {
  display: flex;
  flex-direction: column;
  gap: 10px;
  min-height: 0;
  overflow-y: auto;
  scrollbar-width: thin;
}

@media (width < 1380px) {
  header { flex-wrap: wrap; row-gap: 2px }
  .tools { margin-left: auto }
}

/* On a small screen, the wall becomes one column that scrolls. */
@media (width < 1000px) {
  .wall { height: auto; padding: 8px }
  header { column-gap: 8px }
  h1 { font-size: 18px }
  .shifts { order: 1; flex-basis: 100%; gap: 14px }
  .shifts :global([role="tab"]) { font-size: 12px }
  .room { grid-template: none / minmax(0, 1fr) }
  main { grid-auto-flow: row }
  aside { display: contents }
  aside > :global(.summary) { order: -1 }
}
