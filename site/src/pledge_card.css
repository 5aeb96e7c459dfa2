.private { display: flex; gap: 0.4rem; align-items: center; font-size: 0.875rem }
