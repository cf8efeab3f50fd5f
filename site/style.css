@import "stet/look";

@palette { color: #c8482f; gray: warm }

:root {
  --radius: 12px;
  --font-heading: "Iowan Old Style", Palatino, Georgia, "Liberation Serif", serif;
}
