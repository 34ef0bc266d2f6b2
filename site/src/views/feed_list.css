.feed { display: flex; flex: 1 1 0; flex-direction: column; min-height: 150px; overflow: hidden }

header {
  display: flex;
  align-items: center;
  justify-content: space-between;
  gap: 8px;
  padding: 10px 14px;
  border-bottom: 1px solid var(--line);
}

label { margin: 0; color: var(--dim); font-size: 12px; white-space: nowrap }
p { margin: 14px; color: var(--dim) }

ol { margin: 0; padding: 0; list-style: none; overflow-y: auto; scrollbar-width: thin }
li { margin: 0; border-bottom: 1px solid var(--raised) }

li button {
  display: grid;
  grid-template-columns: auto auto 1fr;
  align-items: start;
  gap: 10px;
  width: 100%;
  padding: 6px 14px;
  border-radius: 0;
  text-align: start;
  font-size: 13px;
  line-height: 1.3;
  outline-offset: -2px;
}

li button:hover { background: var(--line) }
li :global(svg) { width: 16px; height: 16px; color: var(--crew, var(--text)) }
time, small { color: var(--dim) }
small { display: block; font-size: 12px }
b { font-weight: 400 }

.kind-breakdown, .kind-blockage, .kind-notice, .kind-handover { background: var(--highlight) }
:is(.kind-breakdown, .kind-blockage, .kind-notice, .kind-handover) b { font-weight: 600 }

@media (width < 1000px) {
  .feed { flex: none; height: 340px }
}
