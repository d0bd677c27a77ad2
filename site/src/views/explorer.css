/* Here the picture answers each click at once. */
.explorer { --pace: 0ms; }
.controls { --gap: 0.75rem; }
.controls button { font-size: 0.9rem; }
.controls .eyebrow { margin-bottom: 0.3rem; }
.lengths { display: grid; grid-template-columns: repeat(3, minmax(0, 1fr)); gap: 1rem; }
.lengths input { min-width: 0; width: 100%; }
.explorer :global(.cell) { cursor: pointer; }
footer { --gap: 0.75rem 1.25rem; }
/* The quiz's button stays put when the walk's becomes "Stop". */
footer .primary { min-width: 13rem; }
