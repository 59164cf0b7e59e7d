.inquiries { display: grid; gap: 1.25rem }

.inquiry {
  display: grid;
  gap: .875rem;
  padding: 1.125rem 1.25rem;
  border: 1px solid var(--rule);
  border-radius: 1rem;
  background: var(--sheet);
  overflow-wrap: anywhere;

  header, footer, .answers { display: flex; flex-wrap: wrap; gap: .5rem .75rem }
  header { align-items: baseline }
  h2 { font-size: 1.25rem }
  .verdict, .primary { margin-inline-start: auto }
}

.letter {
  padding: 1rem 1.25rem;
  border-radius: var(--radius);
  background: var(--paper);
  font: 1rem/1.45 var(--font-display);
  white-space: pre-wrap;
}
