@import "stet/look";

@palette { color: #1d6a8c; gray: warm }

:root {
  --font-heading: "Iowan Old Style", "Palatino Linotype", Palatino, Georgia, serif;

  --grass: light-dark(#5e8f4e, #35572f);
  --grass-mown: light-dark(#669856, #3a5e33);
  --tie: #5d4a2b;
  --pole: #22303c;
  --selected: #ffc21a;
  --water: #2b8fd6;
  --deep-water: #125a9e;
  --low: #b8600a;
  --wet: light-dark(#c92f25, #f0655a);
  --dry: light-dark(#257a43, #62c485);
}
