@import "stet/look";

@palette { color: #1f6f78; gray: warm }

:root {
  --font-heading: "Iowan Old Style", "Palatino Linotype", Palatino, Georgia, "Liberation Serif", serif;
  --radius: 10px;
}

#board {
  display: block;
  width: 100%;
  aspect-ratio: 3 / 2;
}
