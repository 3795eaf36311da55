@import "stet/look";
@import "./styles/layout.css";
@import "./styles/book.css";
@import "./styles/stage.css";
@import "./styles/panels.css";
@import "./styles/steady.css";

@palette { color: #b8431f; gray: warm }

:root {
  --font-heading: "Iowan Old Style", "Palatino Linotype", Palatino, Georgia, "Liberation Serif", serif;
  --paper: #f7f0e3;
  --ink: #2e241d;
  --night: #16130f;
  --room: #1b1c22;
  --chalk: #f1e8d8;
  --dim: #b0a492;
  --rule: #383027;

  /* Each kind of ray and mark keeps its color everywhere on the page. */
  --direct: #ffcb5c;
  --stopped: #aab8e6;
  --shadow: #5a67a8;
  --soft-edge: #ec8f4e;
  --fill: #8fe3c0;
  --trace: #7cc8ff;
  --glare: #ff9ad5;
}
