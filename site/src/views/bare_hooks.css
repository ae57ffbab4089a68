p { flex-basis: 100%; margin: 0; font-size: 0.8rem; white-space: normal; }
