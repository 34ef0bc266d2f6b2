.board {
  display: grid;
  grid-template: auto minmax(0, 1fr) / minmax(0, 1fr);
  container: board / inline-size;
  overflow: hidden;
}

#tried { border-color: var(--your-version) }
#tried header { background: var(--highlight) }

header {
  display: flex;
  flex-wrap: wrap;
  align-items: baseline;
  gap: 2px 24px;
  padding: 9px 14px;
  border-bottom: 1px solid var(--line);
}

h2 { margin: 0; font-size: 15px }
b { color: var(--text); font-weight: 600 }

.tally {
  display: flex;
  gap: 14px;
  margin: 0;
  padding: 0;
  list-style: none;
  color: var(--dim);
  white-space: nowrap;
}

.tally li { margin: 0 }

.tally :is(.status-amber, .status-red):not(.zero),
.tally :is(.status-amber, .status-red):not(.zero) b {
  color: var(--tone);
}

.weights { margin: 0 0 0 auto; color: var(--dim) }
.weights :global(.exact) { --popover-width: auto }
.weights :global(.exact > *) { padding: 6px 10px; background: var(--raised); color: var(--dim) }

.body { display: grid; grid-template: minmax(0, 1fr) auto / minmax(0, 1fr) }

@container board (width < 960px) {
  header { font-size: 13px; column-gap: 12px; justify-content: space-between }
  .weights { flex-basis: 100% }
}
