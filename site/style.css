@import "stet/look";

@palette { color: #2c6a58; gray: warm }

/* The page is a field notebook, and is light whatever the device prefers. */
:root {
  --font-heading: "Iowan Old Style", Palatino, Georgia, "Liberation Serif", serif;
  --font-size: 14px;
  --radius: 10px;
  --desk: #ece5d3;
  --paper: #fbf7ec;
  --rule: #d9cfb6;
  --sound: #2c6a58;
  --growing: #6fa8d6;
  --weak: #c9a56a;
  --trouble: #b8402a;
}

html, body, .page { background: var(--desk) }

/* A scroll bar that came and went with the advice would resize the forest. */
html { overflow-y: scroll }

h1, h2, h3 { font-family: var(--font-heading) }
h1, h2, h3, p, dl, dd { margin: 0 }
canvas { display: block; width: 100%; height: auto }

.sheet {
  background: var(--paper);
  border: 1px solid var(--rule);
  border-radius: 14px;
  overflow: hidden;
}

.page { display: grid; grid-template-columns: minmax(0, 1fr); align-content: start; gap: 10px; max-width: 1600px; margin: auto; padding: 10px 16px 14px }

.masthead { display: flex; flex-wrap: wrap; align-items: center; gap: 4px 16px }
.title { margin-right: auto; line-height: 1.15; font-size: 0.82rem }
.title h1 { font-size: 1.55rem; line-height: 1 }

.board {
  display: grid;
  grid-template: "forest margin" auto "desk margin" 1fr / minmax(0, 1fr) minmax(320px, 29%);
  gap: 12px;
  align-items: start;
}
.forest { grid-area: forest }
.margin { grid-area: margin; display: grid; gap: 12px; align-items: start }

.desk { grid-area: desk; padding: 2px 14px 12px }
.desk fieldset { display: block; border: 0; margin: 0; padding: 0; min-width: 0 }
.desk [role="tabpanel"] { margin: 0; padding: 8px 0 0 }
.flock :is(tr, th, td) { background: var(--paper) }
.flock td { padding-block: 3px }

/* On a phone the rows are cards, which need the table's own padding for their labels. */
@media (min-width: 700px) {
  .flock :is(th, td) { padding-inline: 6px }
  .flock :is(th, td):nth-child(4) { padding-left: 18px }
}

@media (max-width: 1100px) {
  .page { padding-inline: 8px }
  .board { grid-template: "forest" "desk" "margin" / minmax(0, 1fr) }
  .margin { grid-template-columns: repeat(auto-fit, minmax(min(100%, 320px), 1fr)) }
}
