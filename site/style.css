@import "stet/look";
@import "./styles/layout.css";
@import "./styles/plan.css";
@import "./styles/seating.css";
@import "./styles/needs.css";
@import "./styles/room.css";
@import "./styles/pupils.css";
@import "./styles/history.css";
@import "./styles/print.css";

@palette { color: #23664f; gray: warm }

:root {
  --radius: 10px;
  --font-heading: "Iowan Old Style", Charter, Georgia, serif;
  --paper: #f6f1e6;
  --floor: #fffdf7;
  --wall: #d5cbb8;
  --chair: #e9e3d6;
  --wood: #f1dcb5;
  --wood-edge: #c9a56b;
  --wood-ink: #6b4c17;
  --chalkboard: #214b3c;
  --ink: #2b2620;
  --suitable: #4b4fd6;
}

@media screen and (prefers-color-scheme: dark) {
  :root {
    --paper: #141715;
    --floor: #222725;
    --wall: #454c47;
    --chair: #363d39;
    --wood: #6d5a3c;
    --wood-edge: #96794a;
    --wood-ink: #f6e7c8;
    --chalkboard: #275a48;
    --suitable: #7f83f5;
  }
}
