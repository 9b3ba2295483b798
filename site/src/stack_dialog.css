ul {
  display: grid;
  grid-template-columns: repeat(auto-fill, minmax(7.25rem, 1fr));
  gap: 0.4rem;
  margin: 0;
  padding: 0;
  outline: 0;
}

li {
  display: flex;
  align-items: center;
  justify-content: space-between;
  margin: 0;
  padding-inline-start: 0.7rem;
  border: 1px solid var(--border);
  border-radius: var(--radius);
}

form { display: flex; flex-direction: row; align-items: center; gap: 0.5rem }
form label { flex: none }
form button { align-self: center }
