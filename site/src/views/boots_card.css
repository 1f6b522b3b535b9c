.boots {
  --gap: 0.5rem;
  --secondary: #e9d7ec;
  grid-area: boots;
  margin: 0.5rem 0.75rem 0.75rem;
  padding: 0.7rem 0.85rem 0.8rem;
  border: 1.5px dashed var(--boots);
  border-radius: 0.7rem;
  background: #f7edf6;
}

header, h2, li { display: flex; align-items: center; justify-content: space-between; gap: 0.5rem }
h2 { margin: 0; font: 700 1.2rem var(--font-heading); color: var(--boots) }
p, li { margin: 0; overflow-wrap: anywhere }
ul { max-height: 6rem; margin: 0; padding: 0; overflow-y: auto }
input:checked { border-color: var(--boots); background-color: var(--boots) }
.lace:enabled { border-color: var(--boots); background: var(--boots); color: white }
