@import "stet/look";

@palette { color: #b93a26; gray: warm }

:root {
  --radius: 5px;
  --font-heading: "Iowan Old Style", "Palatino Linotype", Palatino, Georgia, "Liberation Serif", serif;
  --bench: light-dark(#e6dfd0, #171514);
  --panel: light-dark(#faf7f0, #211e1c);
  --rule: light-dark(#d5cbb7, #3a3531);
}

body { background: var(--bench); }
