@import "stet/look";

@palette { color: #1d6a8c; gray: warm }

:root {
  --font-heading: "Iowan Old Style", "Palatino Linotype", Palatino, Georgia, serif;

  --grass: light-dark(#5e8f4e, #35572f);
  --grass-mown: light-dark(#669856, #3a5e33);
  --wet: #d1372c;
}
