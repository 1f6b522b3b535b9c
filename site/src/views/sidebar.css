aside {
  --gap: 0.75rem;
  grid-area: sidebar;
  padding: 0.25rem 1.25rem 1rem;
  overflow-y: auto;
}
