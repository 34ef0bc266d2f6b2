.strips {
  display: grid;
  grid-template-columns: 70px 96px minmax(0, 1fr) 176px;
  gap: 4px 10px;
  padding: 5px 14px 10px;
  border-top: 1px solid var(--line);
}

.axis { grid-column: 3; position: relative; height: 15px; color: var(--dim); font-size: 11px }
.axis > * { position: absolute; translate: -50%; white-space: nowrap }
.axis strong { color: var(--text) }

/* An early closing's label starts at its line, to keep clear of noon's. */
.axis .early { translate: 0 }

.strip {
  grid-column: 1 / -1;
  display: grid;
  grid-template: "name load chart prospect" 1fr "doing doing chart prospect" 1fr;
  grid-template-columns: subgrid;
  row-gap: 0;
  min-height: clamp(32px, 4.4vh, 60px);
  line-height: 1.2;
}

/* Words that don't fit take another line, so they can never widen a strip and its chart. */
h3, p { margin: 0; font-size: 12px; line-height: 1.25 }
h3 { grid-area: name; align-self: end; color: var(--crew); font-size: 14px }
.load { grid-area: load; align-self: end; text-align: end; font-size: 13px; white-space: nowrap }
.doing { grid-area: doing; color: var(--dim) }
.prospect { grid-area: prospect; display: grid; align-content: center; color: var(--dim) }
.prospect b { color: var(--text); font-size: 13px; font-weight: 600 }
.late .prospect b { color: var(--red) }

.chart { grid-area: chart; position: relative; background: #121b27 }
svg, .band { position: absolute; top: 0; height: 100% }
svg { width: 100% }
svg * { vector-effect: non-scaling-stroke }
polyline { fill: none; stroke: var(--crew); stroke-width: 1.5; stroke-linejoin: round }
.projected { stroke-dasharray: 2 3; opacity: 0.8 }
.filled { fill: var(--crew); opacity: 0.28 }
.shut { fill: var(--red); opacity: 0.09 }
.closing { stroke: var(--red); stroke-width: 1.5 }
.now { stroke: var(--text) }

.finish {
  position: absolute;
  top: 50%;
  width: 9px;
  height: 9px;
  translate: -50% -50%;
  rotate: 45deg;
  background: var(--text);
  outline: 2px solid var(--panel);
}

.late .finish { background: var(--red) }

/* A narrow board puts each strip's words above its chart. */
@container board (width < 800px) {
  .strips { grid-template-columns: minmax(0, 1fr); padding-inline: 10px }
  .axis { grid-column: 1 }

  .strip {
    --chart-height: clamp(16px, 9vh - 48px, 60px);
    --label: minmax(54px, max-content);
    grid-template: "name load doing prospect" auto "chart chart chart chart" var(--chart-height) / var(--label) var(--label) auto auto;
    gap: 1px 8px;
    align-items: baseline;
  }

  .strip > * { align-self: baseline }
  .strip .chart { align-self: stretch }
  h3, .load, .prospect b { font-size: 12.5px }
  .prospect { display: block; text-align: end }
  .prospect b { margin-right: 5px }
}

@container board (width < 560px) {
  .doing, .prospect { font-size: 11px }
}

/* Words that wrapped only now and then would make the map jump as the day plays. So a late crew's
   finish always has two lines here, and on a still narrower board every finish has its own. */
@container board (450px <= width < 500px) {
  .late .prospect span { display: block }
  .late .prospect b { margin-right: 0 }
}

@container board (width < 450px) {
  .strip {
    grid-template: "name load doing" auto "chart chart chart" var(--chart-height) "prospect prospect prospect" auto / var(--label) var(--label) minmax(0, 1fr);
    margin-bottom: 4px;
  }
}

@media (width < 540px) {
  .strip { --chart-height: 26px }
}
