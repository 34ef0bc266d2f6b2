.transport {
  display: grid;
  grid-template-columns: auto auto minmax(0, 1fr) auto;
  align-items: center;
  gap: 4px 22px;
  padding: 6px 14px;
}

.buttons { display: flex; align-items: center }
.play { width: 44px; height: 44px; margin-inline: 4px; border-radius: 50% }
.clock { margin: 0; font: 600 38px / 1 var(--figures) }

@media (width < 1000px) {
  .transport {
    position: sticky;
    bottom: 0;
    z-index: 5;
    grid-template-columns: auto 1fr auto;
    column-gap: 6px;
    padding-inline: 8px;
    box-shadow: 0 0 20px 8px var(--wall);
  }

  .transport > :global(.timeline) { grid-area: 2 / 1 / auto / -1 }
  .buttons .ghost { width: 26px; min-width: 0; padding: 0 }
  .segmented button { padding-inline: 5px; font-size: 11px }
  .clock { font-size: 20px }
}
