.inline { display: grid; grid-template-columns: 1fr auto; align-items: end; gap: 0.5rem; }
.inline button { align-self: end; }
.grades { display: grid; grid-template-columns: repeat(auto-fill, minmax(4.2rem, 1fr)); gap: 0.6rem; }
.grades input { width: 100%; min-width: 0; }
