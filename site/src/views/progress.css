.progress {
  display: flex;
  flex-wrap: wrap;
  align-items: center;
  justify-content: space-between;
  gap: 0.25rem 1rem;
}

ol { display: flex; flex: 1 1 22rem; gap: 0.9rem; margin: 0; padding: 0; list-style: none; }

li {
  display: grid;
  flex: 1;
  grid-template-columns: repeat(3, minmax(0, 1fr));
  align-content: end;
  gap: 0.2rem;
}

li .eyebrow { grid-column: 1 / -1; white-space: nowrap; }
li .eyebrow.long { white-space: normal; }
li .pip { width: auto; height: 0.4rem; }

@media (width < 30rem) {
  li .eyebrow { letter-spacing: 0; }
}
