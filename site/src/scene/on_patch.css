/* This has no box of its own, and only hands its place to its child. */
.on-patch { display: contents }
.on-patch > :global(*) { position: absolute; left: inherit; top: inherit }
