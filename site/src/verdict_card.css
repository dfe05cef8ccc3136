.verdict {
  position: relative;
  display: grid;
  gap: 0.6rem;
  padding: 1rem 1.25rem;
  border: 1.5px solid var(--leaf);
  border-radius: 1rem;
  background: var(--card);
}
.verdict > * { margin: 0; }
.verdict > button { position: absolute; top: 0.5rem; right: 0.5rem; }

h2 small { display: block; padding-right: 3.5rem; font-size: 1.05rem; font-weight: 400; }
h2 strong { color: var(--leaf); font-size: 2rem; line-height: 1.05; }
.in-return { font: 1.05rem/1.3 var(--font-heading); }
.reasons { color: var(--muted-foreground); font-size: 0.85rem; line-height: 1.4; }

dl {
  display: grid;
  grid-template-columns: 1fr 1fr;
  gap: 0.4rem 1rem;
  padding: 0.6rem 0.8rem;
  border-radius: var(--radius);
  background: var(--inset);
  line-height: 1.3;
}
dl div { display: block; }
dt { color: var(--muted-foreground); font-size: 0.78rem; }
dd { margin: 0; font-weight: 600; }
