@import "stet/look";

@palette { color: #d9a05b; gray: warm }

:root {
  --font-heading: "Iowan Old Style", "Palatino Linotype", Palatino, "Book Antiqua", Georgia, serif;
  --radius: 8px;
}

.workshop {
  display: grid;
  height: 100dvh;
  min-height: 34rem;
}
