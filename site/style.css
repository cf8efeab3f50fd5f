@import "stet/look";

@palette { color: #c8482f; gray: warm }

:root {
  --radius: 12px;
  --font-heading: "Iowan Old Style", Palatino, Georgia, "Liberation Serif", serif;
}

main { max-width: 1240px; margin: 0 auto; padding: 14px 24px 40px; }
.playground { max-width: 720px; }
