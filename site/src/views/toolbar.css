.hint {
  margin: 0;
  padding: 0.15rem 0.75rem;
  border-radius: 0.8rem;
  background: rgb(255 250 236 / 0.85);
  font: italic 1.02rem / 1.3 var(--font-heading);
  text-align: center;
}

@media (max-width: 40rem) {
  .hint { font-size: 0.9rem }

  .tools > button {
    flex-direction: column;
    gap: 0.1rem;
    height: auto;
    padding: 0.35rem min(0.65rem, 2.8vw) 0.2rem;
    font-size: 0.75rem;
  }
}
