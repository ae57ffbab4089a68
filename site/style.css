@import "stet/look";

@palette { color: #17649b; gray: cool }

:root {
  --radius: 6px;
  --navy: #0f2740;
  --crane: #f2a516;
  --good: light-dark(#1b7f4f, #58cf96);
  --bad: light-dark(#c42b2b, #ff8a80);
}

.app { display: flex; flex-direction: column; height: 100dvh; }
.app > main { flex: 1; min-height: 0; }

.masthead {
  display: flex;
  flex-wrap: wrap;
  align-items: center;
  gap: 0.6rem 1.5rem;
  padding: 0.6rem 1rem;
  background: var(--navy);
  border-bottom: 3px solid var(--crane);
}
.masthead h1 { display: flex; align-items: center; gap: 0.6rem; margin: 0; font-size: 1.1rem; }
.masthead h1 svg { width: 1.6rem; height: 1.6rem; color: var(--crane); }
.masthead .toolbar { display: flex; gap: 0.25rem; margin-left: auto; }

/* Mild steels are in cool colors, and high-tensile steels in warm ones. */
.grade-a { --grade: #6f9bc2; }
.grade-b { --grade: #4f6fd8; }
.grade-d { --grade: #2fa7a0; }
.grade-e { --grade: #7bb449; }
.grade-ah32 { --grade: #d9c04a; }
.grade-dh32 { --grade: #b08258; }
.grade-eh32 { --grade: #e893b5; }
.grade-ah36 { --grade: #e8913f; }
.grade-dh36 { --grade: #c2597c; }
.grade-eh36 { --grade: #8f66c9; }
.swatch { display: inline-block; flex: none; width: 0.7em; height: 0.7em; border-radius: 2px; background: var(--grade); }

.lede { max-width: 46rem; margin: 0; color: var(--muted-foreground); }
.under { display: block; }
.long { max-height: calc(100dvh - 13rem); }
.pair { display: grid; grid-template-columns: repeat(auto-fit, minmax(min(22rem, 100%), 1fr)); align-items: start; gap: 1rem; }

dialog:has(.fields) { width: 36rem; max-width: calc(100vw - 2rem); }
.fields { display: flex; flex-flow: row wrap; align-items: start; gap: 0.75rem; min-width: 0; padding: 0; border: 0; }
.fields > * { flex: 1 1 7rem; min-width: 0; margin: 0; }
.fields > .double { flex: 2 1 14.75rem; }
.fields > .field-error { order: 1; flex-basis: 100%; }
.fields legend { margin-bottom: 0.4rem; padding: 0; font-size: 0.8rem; font-weight: 400; color: var(--muted-foreground); }
.fields :is(input, select) { width: 100%; min-width: 0; }

dialog.import[open] { display: flex; flex-direction: column; gap: 0.75rem; width: 53rem; max-width: calc(100% - 1rem); max-height: min(44rem, 100dvh - 1rem); }
dialog.import > * { flex: none; margin-block: 0; }
dialog.import > .scrolls { flex: 0 1 auto; min-height: 2rem; overflow: auto; overflow-wrap: anywhere; }

.blueprint {
  overflow: hidden;
  border-radius: var(--radius);
  background:
    linear-gradient(#ffffff0a 1px, transparent 1px) 0 0 / 24px 24px,
    linear-gradient(90deg, #ffffff0a 1px, transparent 1px) 0 0 / 24px 24px,
    var(--navy);
}

@media (width < 860px) {
  .app { height: auto; }
  .app .workspace { display: block; height: auto; overflow: visible; }
  .app .workspace > .pane { min-width: 0; overflow: visible; }
  .app .workspace > [role="separator"] { display: none; }
}

@media (width < 480px) {
  .masthead { column-gap: 0; }
  .masthead h1 { font-size: 1rem; }
  .masthead h1 svg { display: none; }
  .masthead .toolbar { gap: 0; }
}

/* What a link scrolls to mustn't end up under the warning of an unsaved plan. */
html:has(.unsaved) { scroll-padding-top: 9rem; }
