.messages {
  --toasts-inset: auto 0.75rem var(--lift) auto;
  /* The widget gives the list a height limit of its own, in its style attribute. */
  max-height: var(--room) !important;
  overflow-y: auto;
}
