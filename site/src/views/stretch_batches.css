/* The old hop's heading wraps, since its last words may be all that tell it from a lot's. */
.batches :global(th:nth-child(2)) { white-space: normal; overflow-wrap: anywhere }
