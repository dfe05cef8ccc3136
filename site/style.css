@import "stet/look";

@palette { color: #2f6b4f; gray: warm }

:root {
  --font-size: 15px;
  --font-heading: "Iowan Old Style", "Palatino Linotype", Palatino, Georgia, "Liberation Serif", serif;
  --radius: 10px;

  --paper: light-dark(#f6f1e5, #191b17);
  --inset: light-dark(#f6f1e5, #272620);
  --twig: light-dark(#b3a890, #62604f);
  --leaf: light-dark(#2f6b4f, #86c7a2);
  --on-leaf: light-dark(#ffffff, #10231a);
  --gold: light-dark(#e2ac2f, #e2b44c);
  --gold-soft: light-dark(#fff2c9, #40340f);
  --rose: light-dark(#b8435f, #f08ba3);
  --ask: light-dark(#4a55b8, #aab2ff);
}

/* The frame */

.page { display: grid; grid-template: auto minmax(0, 1fr) / minmax(0, 1fr); height: 100dvh; }
.page > main { display: grid; grid-template: minmax(0, 1fr) / min(28rem, 50%) minmax(0, 1fr); }

.masthead {
  display: flex;
  align-items: center;
  gap: 0.25rem;
  min-height: 3.25rem;
  padding: 0 1rem 0 1.5rem;
  border-bottom: 1px solid var(--border);
}
.masthead h1 { display: flex; flex: 1; align-items: center; gap: 0.5rem; margin: 0; font-size: 1.3rem; }
.masthead h1 svg { color: var(--leaf); }

.interview {
  display: flex;
  flex-direction: column;
  gap: 1.1rem;
  padding: 1.25rem 1.5rem;
  overflow-y: auto;
  border-right: 1px solid var(--border);
}
.interview h2 { outline: none; line-height: 1.15; overflow-wrap: anywhere; scroll-margin: 12rem; }
.interview h3 { font-size: 1.2rem; }
.interview :is(h2, h3) { font-family: var(--font-heading); }

.stage { display: grid; grid-template: auto minmax(0, 1fr) / minmax(0, 1fr); background: var(--paper); }
.stage > header {
  display: flex;
  flex-wrap: wrap;
  align-items: center;
  justify-content: space-between;
  gap: 0.5rem 1rem;
  min-height: 3rem;
  padding: 0.75rem 1.25rem 0.25rem;
  color: var(--muted-foreground);
}
.stage > header p { flex: 1 1 11rem; margin: 0; }
.stage > header button { border: 1px solid var(--twig); background: var(--card); }
.viewer { display: flex; align-items: center; gap: 0.5rem; white-space: nowrap; }
.viewer select { width: 13rem; text-overflow: ellipsis; }
.canvas .zoomable-frame { border: 0; border-radius: 0; background: none; }

/* The first screen */

.welcome h2 { margin: 0.5rem 0 0.75rem; font-size: 2.5rem; line-height: 1.05; }
.welcome p { color: var(--muted-foreground); font-size: 1rem; }
.suggestions { display: grid; justify-items: start; gap: 0.4rem; }
.suggestions button { text-align: start; white-space: normal; }

/* The chain, and its next link */

.chain { display: flex; align-items: start; gap: 0.75rem; }
.chain p { flex: 1; margin: 0; font: italic 1.25rem/1.4 var(--font-heading); }
.chain .waiting { color: var(--muted-foreground); text-decoration: underline dotted; text-underline-offset: 0.25em; }

.picker, .question { --gap: 0.6rem; }
.words { display: grid; grid-template-columns: repeat(4, 1fr); gap: 0.4rem; }
.words button { min-height: 2.5rem; padding-inline: 0.25rem; }
.picker details { padding: 0; border: 0; }
.picker summary { padding-block: 0.2rem; color: var(--primary-text); }
.picker details .words { grid-template-columns: 1fr 1fr; margin-top: 0.4rem; }
.phrase { display: grid; grid-template-columns: minmax(0, 1fr) auto; align-items: end; gap: 0.4rem; }
.phrase button { align-self: end; }
.phrase p { grid-column: 1 / -1; }

/* Questions */

.question {
  padding: 1.25rem;
  border: 1.5px solid var(--ask);
  border-radius: 1rem;
  background: var(--card);
}
.question h2 { font-size: 1.5rem; }
.choice {
  justify-content: space-between;
  width: 100%;
  height: auto;
  min-height: 2.9rem;
  padding: 0.55rem 0.9rem;
  line-height: 1.3;
  text-align: start;
  white-space: normal;
}
.choice small { display: block; color: var(--muted-foreground); font-weight: 400; }
.letter {
  flex: none;
  width: 1.6rem;
  border-radius: 50%;
  background: var(--ask);
  color: var(--card);
  font-weight: 600;
  line-height: 1.6rem;
  text-align: center;
}

/* The dialog about one person */

dialog form footer { margin: 0; padding-top: 0; border: 0; }
:is(.merge-form, .removal) p { margin: 0; }
.removal button { align-self: start; justify-self: start; }
.merge-form, .removal { margin-top: 1.25rem; padding-top: 1.25rem; border-top: 1px solid var(--border); }

/* Who's who */

.whos-who td { overflow-wrap: anywhere; }
.whos-who th { white-space: normal; }

@media screen {
  .whos-who { width: 48rem; }
}

@media print {
  /* The look only covers the page with the dialog, which would leave its text in a PDF. */
  .page:has(.whos-who) > :not(.whos-who), .whos-who button { display: none; }
}

/* On a phone, the drawing stays in sight above the interview. */
@media (max-width: 52rem) and (orientation: portrait) {
  .page > main { grid-template: 50% minmax(0, 1fr) / minmax(0, 1fr); }
  .masthead { padding-inline: 1rem 0.5rem; }
  .masthead h1 { font-size: 1.1rem; }
  .interview { padding: 1rem; border-top: 1px solid var(--border); border-right: 0; }
  .welcome h2 { margin-top: 0; font-size: 1.75rem; }
  .stage { order: -1; }
  .stage > header { min-height: 2.4rem; padding: 0.4rem 1rem 0; font-size: 0.8rem; }
  .viewer { flex: 1; }
  .viewer select { flex: 1; width: 0; }
}
