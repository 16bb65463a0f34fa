svg {
  display: block;
  width: 100%;
  overflow: visible;
  outline: none;
  user-select: none;
  -webkit-user-select: none;
}

svg.ready { cursor: crosshair; touch-action: none }

/* The backdrop spills under the rest of the page, and mustn't take its clicks or its scrolling. */
svg > :global(*) { pointer-events: none }

/* An outline would go round the whole backdrop, so the aim's cross shows the focus instead. */
svg:focus-visible :global(.peak) { stroke: white; stroke-width: 5 }
