.verdict { background: linear-gradient(160deg, #2a2110, var(--panel) 55%); border-color: #4d3d1a }
em { color: var(--amber); font-style: normal }
.story { color: var(--dim) }
