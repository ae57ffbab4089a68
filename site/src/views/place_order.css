.note { display: block; margin: 0.15rem -0.75rem 0 0; font-size: 0.75rem; white-space: nowrap; }
