@import "stet/look";

@palette { color: #2bb7cf; gray: cool }

body { background: #0a4660 }

.board { position: relative; aspect-ratio: var(--shape); width: min(100%, 95vh * var(--shape)) }
.board canvas { position: absolute; width: 100%; height: 100% }
