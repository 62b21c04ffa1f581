@import "stet/look";

@palette { color: #b93a26; gray: warm }

:root {
  --radius: 5px;
  --font-heading: "Iowan Old Style", "Palatino Linotype", Palatino, Georgia, "Liberation Serif", serif;
  --bench: #e6dfd0;
  --panel: #faf7f0;
  --rule: #d5cbb7;
}

@media screen and (prefers-color-scheme: dark) {
  :root { --bench: #171514; --panel: #262220; --rule: #3f3a35; }
}

html, body { background: var(--bench); }
h2, h3 { font-family: var(--font-heading); }

.panel {
  display: grid;
  grid-template-columns: minmax(0, 1fr);
  align-content: start;
  gap: 0.85rem;
  padding: 1rem;
  border: 1px solid var(--rule);
  border-radius: 8px;
  background: var(--panel);
}

:where(.panel) :is(h2, h3, p) { margin: 0; }
:where(.panel) h2 { font-size: 1.25rem; }
small { color: var(--muted-foreground); }
output { font-variant-numeric: tabular-nums; }

.spread { display: flex; flex-wrap: wrap; align-items: center; justify-content: space-between; gap: 0.5rem; }

/* The middle of a stage. Its sheet is kept short enough to fit in the window. */
.work {
  display: grid;
  grid-template-columns: minmax(0, 1fr);
  gap: 0.7rem;
  width: min(100%, max(42rem, (100dvh - 21rem) * 416 / 288));
  margin-inline: auto;
}

/* These can quote a name or a title that has nowhere to break. */
.caption, .alert, .toasts { overflow-wrap: anywhere; }

.caption { margin: 0; color: var(--muted-foreground); font-size: 0.8125rem; text-align: center; }

/* A list of buttons, of which one is chosen. */
.choices { display: grid; grid-template-columns: repeat(auto-fill, minmax(12rem, 1fr)); gap: 2px; margin-inline: -0.5rem; }

.choices > button {
  display: flex;
  align-items: center;
  justify-content: start;
  gap: 0.55rem;
  padding: 0.4rem 0.5rem;
  border-radius: var(--radius);
  text-align: start;
}

.choices > [aria-pressed="true"] { background: var(--bench); box-shadow: inset 3px 0 var(--primary); }
