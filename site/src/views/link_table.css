.links { --background: var(--paper); --card: var(--paper) }
.links :global(:is(th, td)) { padding: 0.35rem 0.3rem }
.row-link { text-align: start; white-space: normal; overflow-wrap: anywhere }
