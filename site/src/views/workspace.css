.sheet-body { display: grid; grid-template-columns: minmax(0, 1fr); align-content: start; gap: 1rem; padding: 1rem; overflow: auto; container-type: inline-size; }
