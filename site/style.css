@import "stet/look";

@palette { color: #4d9fe0; gray: cool; buttons: ink }

:root {
  /* On a small screen, the transport covers this much of the window. */
  scroll-padding-bottom: 150px;
  --radius: 6px;
  --font-size: 14px;
  --wall: #070b11;
  --panel: #0e151f;
  --raised: #16202d;
  --highlight: #1a2636;
  --line: #212e3f;
  --text: #e4ecf5;
  --soft-text: #b9c7d8;
  --dim: #8fa1b6;
  --done: #34465b;
  --amber: #ffb224;
  --red: #ff5d5d;
  --good: #7be3a1;
  --your-version: #56718f;
  --background: var(--wall);
  --card: var(--panel);
  --popover: var(--panel);
  --figures: ui-monospace, "SF Mono", Menlo, Consolas, "Liberation Mono", monospace;
}

body { background: var(--wall); color: var(--text); font-variant-numeric: tabular-nums }

/* Amber and red are kept for streets at risk, so no crew has either. */
.crew-alder { --crew: #56c7ff }
.crew-birch { --crew: #6fdcb0 }
.crew-cedar { --crew: #b39dff }
.crew-damson { --crew: #f29fdb }

.status-collected, .status-on_course { --tone: var(--dim) }
.status-amber { --tone: var(--amber) }
.status-red { --tone: var(--red) }

.panel {
  background: var(--panel);
  border: 1px solid var(--line);
  border-radius: 10px;
  min-width: 0;
}

.eyebrow {
  margin: 0;
  color: var(--dim);
  font-size: 11px;
  font-weight: 600;
  letter-spacing: 0.12em;
  text-transform: uppercase;
}

.band-trip { background: #e4ecf52b }

.band-stop {
  background: repeating-linear-gradient(135deg, #e4ecf530 0 1.5px, transparent 1.5px 6px);
}

/* The card at the top of the side column, which says how a version of the day ends. */
.summary { display: grid; gap: 6px; padding: 12px 14px; font-size: 13px }
.summary p { margin: 0; line-height: 1.35 }
.summary .headline { font-size: 22px; font-weight: 700; letter-spacing: -0.01em; line-height: 1.15 }
.summary .choices { display: flex; flex-wrap: wrap; gap: 6px; margin-top: 4px }
.summary .choices button { flex: 1 1 40% }
