.specimen { padding: 14px 16px; display: grid; gap: 12px }
header { display: flex; flex-wrap: wrap; gap: 0 10px; align-items: baseline }
h2 { font-size: 1.6rem }
h3 { font-size: 1.05rem }
canvas { background: radial-gradient(closest-side, #ece0c0, transparent) }

.figures { display: grid; grid-template-columns: repeat(3, 1fr); gap: 0; text-align: center }
.figures > div { display: block }
.figures > div + div { border-left: 1px solid var(--rule) }
.figures b { display: block; font: 700 1.5rem/1.2 var(--font-heading) }
dt, small, .caption { color: var(--muted-foreground) }

.molt { display: flex; gap: 2px; margin: 10px 0 6px }
.molt button {
  position: relative;
  flex: 1;
  min-width: 0;
  min-height: 0;
  height: 32px;
  padding: 0;
  border-radius: 50% / 70% 70% 30% 30%;
  background: var(--sound);
}
.molt .gap { background: none; border: 1px dashed #7d735a }
.molt .growing { background: var(--growing) }
.molt .weak { background: var(--weak) }
.molt [aria-pressed="true"] { outline: 2px solid #e8861a }
.molt .next::before { content: "▾"; position: absolute; inset: -14px -4px auto; line-height: 1; text-align: center }

/* Two lines are kept for the caption, so that the page holds still while it changes. */
.caption { font-size: 0.8rem; min-height: 2lh }
.traits { display: grid; grid-template-columns: auto 1fr; gap: 2px 12px; font-size: 0.82rem }
.choices { display: grid; grid-template-columns: 1fr 1fr; gap: 2px 8px; text-align: center }
