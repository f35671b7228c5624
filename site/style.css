@import "stet/look";
@import "./styles/plan.css";

@palette { color: #23664f; gray: warm }

:root {
  --radius: 10px;
  --font-heading: "Iowan Old Style", Charter, Georgia, serif;
  --paper: light-dark(#f7f3ea, #171a18);
}

body { background: var(--paper) }
