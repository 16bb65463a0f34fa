svg {
  display: block;
  width: 100%;
  overflow: visible;
  user-select: none;
  -webkit-user-select: none;
}

svg.ready { cursor: crosshair; touch-action: none }

/* The backdrop spills under the rest of the page, and mustn't take its clicks or its scrolling. */
svg > :global(*) { pointer-events: none }
