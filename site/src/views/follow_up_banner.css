.banner {
  display: flex;
  flex-wrap: wrap;
  align-items: center;
  gap: 0.25rem 0.75rem;
  padding: 0.4rem 0.75rem 0.4rem 1rem;
  border-radius: 0.75rem;
  background: var(--highlight);
}

p { flex: 1 1 16rem; }
.streak { display: flex; align-items: center; gap: 0.25rem; }
.streak small { margin-left: 0.35rem; }
