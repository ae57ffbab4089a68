.note { display: block; margin-top: 0.15rem; font-size: 0.75rem; white-space: nowrap; }
