aside {
  display: flex;
  flex-wrap: wrap;
  gap: 0.5rem 1rem;
  align-items: center;
  justify-content: space-between;
  margin: -0.5rem 0 1.5rem;
  padding: 0.5rem 0.5rem 0.5rem 1rem;
  border-radius: 0.5rem;
  background: light-dark(#fbefd5, #382d16);
}

p { max-width: none; margin: 0; }

ol {
  display: grid;
  grid-template-columns: repeat(auto-fit, minmax(15rem, 1fr));
  gap: 1.25rem;
  padding: 0;
  list-style: none;
}

li { margin: 0; counter-increment: step; }
li button { margin-top: auto; }

li::before {
  content: counter(step);
  color: var(--interpreting);
  font: 600 2rem / 1 var(--font-heading);
}
