@import "stet/look";
@palette { color: #e9c46a; gray: cool }

:root { --font-heading: "Iowan Old Style", Palatino, Georgia, serif; --font-size: 14px; }
html, body { margin: 0; height: 100%; overflow: hidden; background: #0d2a2e; }
main { color: #eef4ea; user-select: none; }
canvas { position: fixed; inset: 0; width: 100%; height: 100%; touch-action: none; cursor: crosshair; }
.apology { position: fixed; inset: 45% 0 auto; text-align: center; }
.glass { background: #06191ca8; backdrop-filter: blur(10px); border: 1px solid #ffffff1c; border-radius: 14px; }

/* src/layout.stet says how much room the notebook, the hint and the bar take, so it has to change
   with their rules. Its name for each layout is given below. */

/* The `usual` notebook. It lets the pointer through, so that twigs can be drawn behind it. */
.notebook { position: fixed; top: 16px; left: 16px; width: 224px; padding: 10px 16px; display: grid; gap: 5px; line-height: 1.25; pointer-events: none; }
.notebook > * { margin: 0; }
.notebook header { display: flex; flex-wrap: wrap; justify-content: space-between; align-items: baseline; }
.notebook h1, .morning { margin: 0; font-size: 17px; font-weight: 500; line-height: 1.25; color: #f6dfa4; white-space: nowrap; }
.morning { font-size: 14px; color: inherit; }
.activity { min-height: 2.7em; font: italic 14px/1.35 var(--font-heading); }
.spool { display: flex; height: 8px; border-radius: 4px; overflow: hidden; }
.spool span { background: var(--silk); }
.ledger { display: grid; gap: 1px 18px; font-size: 12.5px; font-variant-numeric: tabular-nums; }
.ledger div { display: flex; justify-content: space-between; }
.ledger dt, .ledger dd { margin: 0; color: inherit; font: inherit; }
.ledger dt::before { content: ""; display: inline-block; width: 8px; height: 8px; margin-right: 8px; border-radius: 50%; background: var(--silk); }
.ledger .unused { opacity: 0.55; }
.ledger .total { font-weight: 600; color: #f6dfa4; }
.tally, .catch, .sum { display: flex; flex-wrap: wrap; gap: 0 12px; padding: 0; list-style: none; font-size: 12px; color: #b5cbc6; }
.notebook li { margin: 0; }
.catch { color: #f6dfa4; }
.sum { column-gap: 4px; padding-top: 4px; border-top: 1px solid #ffffff1c; font-variant-numeric: tabular-nums; }
.sum b { font-weight: inherit; color: #eef4ea; }

/* The `tall` notebook has room to set the sum out as a child would. */
@media (min-width: 901px) and (min-height: 760px) and (orientation: landscape) {
  .notebook { padding: 14px 16px; gap: 10px; line-height: 1.45; }
  .sum { display: block; padding-top: 8px; }
  .sum b { display: inline-block; width: 5.5em; margin-right: 6px; text-align: right; }
  .sum li:last-child b { border-top: 1px solid; }
}

.silk-frame { --silk: #f4f7f5; }
.silk-spokes { --silk: #a9d6e5; }
.silk-scaffold { --silk: #b9a7e0; }
.silk-spiral { --silk: #4fa8c7; }
.silk-patches { --silk: #f4c152; }
.silk-torn { --silk: #dd7160; }
.silk-reserve { --silk: #5c9c62; }

/* The hint, and the `usual` bar. */
.controls { position: fixed; inset: auto 8px 12px; display: grid; justify-items: center; gap: 6px; pointer-events: none; }
.hint, #key-hint { margin: 0; text-align: center; text-shadow: 0 1px 5px #021012; }
.bar { display: flex; flex-wrap: wrap; justify-content: center; gap: 6px 18px; padding: 6px; pointer-events: auto; }
.bar button { color: inherit; }
.bar button[aria-pressed="true"] { background: #f0d68a; color: #1d2a1c; }
.actions, .tools, .mornings, .settings, .slider { display: flex; align-items: center; gap: 4px; }
.settings select { width: auto; margin-right: 6px; }
.settings select, .rows { background-color: #0f2d30; border-color: #ffffff2e; }
.settings input { width: 96px; min-width: 0; }
.rows { flex: none; width: 150px; }
.rows small { font-size: inherit; color: #b5cbc6; }
.supply { min-width: 2.7em; text-align: center; white-space: nowrap; font-variant-numeric: tabular-nums; }

/* The look enlarges these on a touch screen, and the bar isn't wide enough for that. */
.hint, .bar button, .supply { font-size: 14px; }
.settings .icon { width: 32px; min-width: 32px; }

.journal { width: min(860px, 100vw - 16px); max-width: none; max-height: calc(100dvh - 16px); padding: 12px; gap: 8px; }
.journal[open] { display: flex; flex-direction: column; }
.journal header { display: flex; align-items: center; gap: 8px; margin: 0; }
.journal h2 { margin: 0 auto 0 4px; font-weight: 500; color: #f6dfa4; }

/* The keyboard's ring and its hint only show while the keyboard is working on the canvas. */
.ring { position: fixed; width: 24px; height: 24px; translate: -50% -50%; border: 2px solid #f0d68a; border-radius: 50%; box-shadow: 0 0 0 2px #06191c; pointer-events: none; }
.ring.pressed { background: #f0d68a99; }
.ring, #key-hint { display: none; }
main:has(canvas:focus-visible, canvas.steering:focus) :is(.ring, #key-hint) { display: block; }

/* In a wide window the web reaches down to the tools, so the keyboard's hint goes beside it. */
@media (orientation: landscape) {
  #key-hint { justify-self: start; width: 190px; padding-left: 8px; text-align: left; }
}

/* The `upright` notebook. */
@media (max-aspect-ratio: 1) {
  .notebook { inset: 8px 8px auto; width: auto; max-width: 440px; gap: 4px; padding: 8px 14px; }
  .activity { min-height: 0; }
  .ledger { grid-template-columns: 1fr 1fr; }
}

@media (width < 1200px) {
  .bar .rows { width: 60px; flex-direction: column; justify-content: center; align-items: center; gap: 0; padding: 0; font-size: 11px; line-height: 13px; background-image: none; }
}

/* The `compact` bar has to stay on one row at 780 pixels. */
@media (520px < width < 1100px) {
  .bar { column-gap: 4px; }
  .actions, .tools, .mornings, .settings { gap: 2px; }
  .tools button { padding-inline: 5px; gap: 4px; }
  .mornings button { padding-inline: 7px; }
  .settings select { margin-right: 2px; }
  .mornings span { display: none; }
  .settings input { width: 80px; }
}

/* The `phone` bar has to stay on two rows. */
@media (max-width: 520px) {
  .bar { display: grid; grid-template-columns: minmax(0, 1fr); box-sizing: border-box; width: calc(100vw - 16px); }
  .actions { gap: 0; }
  .tools, .mornings { flex: auto; gap: 0; }
  .tools { flex-grow: 5; }
  .actions button { flex: auto; flex-direction: column; height: auto; gap: 2px; padding: 6px 2px; font-size: 12px; }
  .settings { justify-content: center; gap: 2px; }
  .settings select { min-width: 0; margin-right: 2px; }
  .slider { flex: 1 0 52px; max-width: 140px; flex-direction: column-reverse; gap: 0; }
  .supply { font-size: 12px; line-height: 12px; }
  .settings input { width: 100%; margin-top: -4px; }
}

@media (max-width: 359px) {
  .hint { font-size: 13px; }
  .settings select { padding-inline: 5px; background-image: none; }
}

/* The `small` notebook leaves out the figures, which would cover the web. */
@media (max-height: 520px), (max-width: 900px) and (min-aspect-ratio: 3 / 4) {
  .notebook { width: 190px; inset: 8px auto auto 8px; padding: 8px 10px; gap: 4px; }
  .notebook h1 { font-size: 15px; }
  .ledger, .tally li + li { display: none; }
  .tally, .catch, .sum { font-size: 11px; }

  /* The rows may be wider than Rows says, so they still show, on the morning's line. */
  .notebook header { grid-area: 1 / 1; display: block; }
  .morning { font-size: 12px; }
  .tally { grid-area: 1 / 1; place-self: end; }
}
