.board.pinned {
  position: fixed;
  z-index: 1;
  left: calc(var(--left) * 1px);
  top: calc(var(--top) * 1px);
  width: calc(var(--across) * 1px);
}

/* In some browsers, a fixed box is placed from its container, and not from the window. */
.water:has(.pinned) { container-type: normal }

/* This is where style.css stacks the slate under the frame, so that the page's length can change. */
@media (max-width: 60rem) {
  main { min-height: calc(100dvh + var(--held-scroll) * 1px) }
}
