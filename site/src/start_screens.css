.start { display: flex; align-items: center; justify-content: space-between; gap: 1rem; margin-top: -0.625rem; padding: 0.625rem 0.75rem }
