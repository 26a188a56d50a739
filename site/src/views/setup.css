.setup {
  display: grid;
  grid-template-columns: repeat(auto-fit, minmax(min(100%, 22rem), 1fr));
  gap: 1rem;
  align-items: start;
}

section > button { align-self: start; justify-self: start }
.note { margin-block: 0.5rem }
