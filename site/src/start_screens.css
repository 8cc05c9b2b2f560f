.start { display: flex; align-items: center; justify-content: space-between; gap: 1rem; padding: 0.625rem 0.75rem }
