@import "stet/look";

@palette { color: #2f6b4f; gray: warm }

:root {
  --font-size: 15px;
  --font-heading: "Iowan Old Style", "Palatino Linotype", Palatino, Georgia, "Liberation Serif", serif;
  --radius: 10px;

  --paper: light-dark(#f6f1e5, #191b17);
  --twig: light-dark(#b3a890, #62604f);
  --leaf: light-dark(#2f6b4f, #86c7a2);
  --on-leaf: light-dark(#ffffff, #10231a);
  --gold: light-dark(#e2ac2f, #e2b44c);
  --gold-soft: light-dark(#fff2c9, #40340f);
  --rose: light-dark(#b8435f, #f08ba3);
  --ask: light-dark(#4a55b8, #aab2ff);
}
