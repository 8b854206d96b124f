@import "stet/look";

@palette { color: #d9b467; gray: warm }

:root {
  --font-heading: "Didot", "Bodoni MT", "Playfair Display", Georgia, "Liberation Serif", serif;
  --gilt: #e3c27d;
  --gilt-faint: #e3c27d38;
  --ivory: #f4ead8;
  --faded: #bcaeb4;
  --plum: #231a29;
}

html {
  background: #130e17;
}

h1, h2, h3 {
  font-family: var(--font-heading);
  font-weight: 400;
}

.house {
  min-height: 100dvh;
  background: radial-gradient(ellipse at 40% 0, #2c1f33, #130e17 70%);
  color: var(--ivory);
}
