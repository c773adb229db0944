.method {
  display: grid;
  grid-template-columns: repeat(auto-fit, minmax(min(22rem, 100%), 1fr));
  gap: 1rem 2rem;
  padding: 0.5rem 1rem;
  color: var(--muted-foreground);
  font-size: 0.82rem;
}

p { margin: 0 }
b { display: block; color: var(--foreground) }
