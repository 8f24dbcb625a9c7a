@import "stet/look";
@import "./styles/page.css";
@import "./styles/masthead.css";
@import "./styles/ship.css";
@import "./styles/markers.css";
@import "./styles/timeline.css";
@import "./styles/desk.css";
@import "./styles/sheets.css";
@import "./styles/narrow.css";
@import "./styles/contrast.css";

@palette { color: #b5432e; gray: warm }

:root {
  --font-heading: "Iowan Old Style", "Palatino Linotype", Palatino, Georgia, serif;
  --font-size: 14px;
  --radius: 6px;
  --night: #1b2538;
  --paper: #f8f0de;
  --ink: #33261f;
  --brass: #e2b04a;
  --signal: #c2412b;
}
