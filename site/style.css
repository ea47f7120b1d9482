@import "stet/look";
@palette { color: #b9c96a }

:root {
  --moss: #131f15;
  --cream: #f3e9d2;
  --faded: #b3b99c;
  --font-heading: "Iowan Old Style", "Palatino Linotype", Palatino, Georgia, serif;
  --font-size: 14px;
  --card-width: min(16.5rem, 50vw);
}

html, body { margin: 0; height: 100%; overflow: hidden; background: var(--moss); }
main { display: grid; grid-template: auto minmax(0, 1fr) auto / minmax(0, 1fr); height: 100dvh; color: var(--cream); background: var(--moss); }

.masthead, .controls { display: flex; align-items: center; justify-content: space-between; gap: 0.4rem 1.5rem; padding: 0.45rem 1.1rem; }
.masthead hgroup { display: block; min-width: 0; }
.masthead h1 { margin: 0; font-size: 1.35rem; font-weight: 500; font-style: italic; line-height: 1.2; }

/* The headline keeps its height, so that the canvas doesn't jump when it changes. */
.masthead p { margin: 0; color: var(--faded); white-space: nowrap; overflow: hidden; text-overflow: ellipsis; }

.census { display: flex; gap: 0.7rem; margin: 0; }
.census div { width: 4.6rem; padding-bottom: 4px; background: linear-gradient(var(--bar) 0 0) no-repeat left bottom, linear-gradient(#fff2 0 0) no-repeat left bottom; }
.census dt { color: var(--faded); font-size: 0.72rem; white-space: nowrap; }
.census dd { margin: 0; color: var(--bar); font-size: 1.1rem; line-height: 1.2; font-variant-numeric: tabular-nums; }
.waiting { --bar: #e89a6b; }
.running { --bar: var(--cream); }
.teaching { --bar: #e3a6ee; }
.carrying { --bar: #f2c94c; }
.sheltered { --bar: #8fdcd6; }

.stage { position: relative; overflow: hidden; anchor-name: --stage; }
canvas { position: absolute; inset: 0; width: 100%; height: 100%; touch-action: none; }
.stage > p { position: absolute; inset: auto 0.5rem 0.4rem; width: fit-content; margin: 0 auto; padding: 0.15rem 0.9rem; border-radius: 1rem; text-align: center; background: #131f15d9; pointer-events: none; }
.stage > [role=alert] { bottom: 50%; font-size: 1.2rem; }
.hint { anchor-name: --hint; }

/* The keyboard's cursor is dark and light, to show on sand, moss and the card alike. */
.cursor { inset: anchor(--stage top) auto auto anchor(--stage left); box-sizing: border-box; width: 26px; height: 26px; padding: 0; translate: -50% -50%; border: 3px solid #000; border-radius: 50%; background: radial-gradient(#000 1.5px, #fff 2px 2.5px, #0000 3px); box-shadow: 0 0 0 2px #fff, inset 0 0 0 1.5px #fff; pointer-events: none; }
.cursor.dragging { background-color: #f2c94c99; }

/* Messages lie on the sand, above the hint and the zoom buttons, and to the right of the card. */
.toasts { --toasts-inset: auto 0.5rem max(anchor(--stage bottom) + 2.9rem, anchor(--hint top, 0px) + 0.1rem) auto; width: min(24rem, 100vw - var(--card-width) - 1.8rem); max-width: none; padding: 0; }
.toasts .toast { margin: 0.25rem 0 0; padding-block: 0.15rem; min-height: 0; line-height: 1.25; }

/* These would be drawn on top of the notebook. */
.shows-notebook :is(.toasts, .cursor) { display: none; }

.ant-card { position: absolute; z-index: 1; top: 0.8rem; left: 0.8rem; width: var(--card-width); max-height: calc(100% - 1.6rem); overflow-y: auto; padding: 0.5rem 0.9rem 0.8rem; border-radius: 0.7rem; font-size: 0.85rem; background: #131f15ee; box-shadow: 0 4px 16px #0005; }
.ant-card header { display: flex; align-items: center; justify-content: space-between; }
.ant-card h2 { margin: 0; font-size: 1.25rem; font-weight: 500; font-style: italic; }
.ant-card p { margin: 0.15rem 0; color: var(--faded); }
.ant-card .doing { color: var(--cream); }
.ant-card footer { display: flex; flex-wrap: wrap; gap: 0.4rem; margin-top: 0.5rem; }
.kin { margin-top: 0.5rem; padding-left: 0.6rem; border-left: 4px solid; }

.controls { flex-wrap: wrap; }
.controls .row { --gap: 0.4rem; }
.sliders { display: flex; gap: 1.5rem; }
.sliders label { width: 13rem; }
.timeline { flex: 1 1 14rem; font-variant-numeric: tabular-nums; }
.controls label { gap: 0; color: var(--faded); font-size: 0.8rem; font-weight: 400; white-space: nowrap; }
.controls b { color: var(--cream); font-weight: 600; }
.controls input { width: 100%; height: 1.2rem; min-height: 0; margin: 0; }

.notebook { width: min(52rem, 94vw); max-width: none; container: notebook / inline-size; color: var(--cream); background: var(--moss); }
.notebook header, .notebook > .row { display: flex; align-items: center; justify-content: space-between; }
.notebook > .row > label { width: 100%; }
.notebook h2 { margin: 0; font-size: 1.35rem; font-weight: 500; font-style: italic; }
.notebook :is(ul, p) { color: var(--faded); }
.notebook table :is(th, td, tr), .notebook table { background: var(--moss); }
.notebook b { color: var(--cream); }

/* At this width the table's rows become cards. Their figures go side by side, to be compared. */
@container notebook (width < 48rem) {
  .notebook tbody tr { display: grid; grid-template-columns: repeat(auto-fit, minmax(5.5rem, 1fr)); gap: 0.2rem 0; align-items: center; }
  .notebook tbody td { display: block; grid-area: auto; width: auto; padding: 0; text-align: start; }
  .notebook tbody td::before { position: static; display: block; float: none; width: auto; margin: 0; }
  .notebook tbody tr::before, .notebook tbody tr::after { display: none; }
  .notebook tbody td:first-child, .notebook tbody td:last-child { grid-area: 1 / 1 / auto / -1; }
  .notebook tbody td:last-child { justify-self: end; }
}

.charts { display: grid; grid-template-columns: repeat(auto-fit, minmax(min(19rem, 100%), 1fr)); gap: 1rem; }
.charts figure { width: 100%; max-width: 26rem; margin: 0 auto; }
.charts figure > svg { display: block; width: 100%; height: auto; overflow: visible; }
.charts line { stroke: #fff2; }
.charts polyline { fill: none; stroke-width: 1.6; stroke-linejoin: round; }
.charts path { stroke: var(--moss); stroke-width: 1.5; paint-order: stroke; }
.charts text { fill: var(--faded); font-size: 11.5px; text-anchor: middle; }
.charts .ants { text-anchor: end; }
.charts .axis { fill: var(--cream); font-size: 12px; }
.charts figcaption { display: flex; flex-wrap: wrap; justify-content: center; gap: 0.1rem 0.9rem; margin-top: 0.3rem; color: var(--cream); font-size: 0.8rem; }
.charts figcaption span { display: flex; align-items: center; gap: 0.3rem; white-space: nowrap; }
.charts figcaption svg { width: 40px; height: 12px; }

/* Beside the counts in a narrow window, one line would cut off why a move is slow. */
@media (700px < width < 940px) {
  .masthead p { height: 2lh; font-size: 0.7rem; line-height: 1.1; white-space: normal; }
}

@media (max-width: 700px) {
  .masthead { flex-direction: column; align-items: stretch; }
  .masthead p { font-size: 0.7rem; }
  .masthead, .controls { padding-inline: 0.7rem; }
  .census div, .sliders label { flex: 1; width: auto; min-width: 0; }
  .controls .row, .sliders { width: 100%; justify-content: space-between; gap: 0.2rem; }
  .sliders { gap: 1rem; }
  .stage > .hint { right: 7.5rem; border-radius: 0.6rem; line-height: 1.3; }
  .controls button { padding-inline: 0.5rem; }
  .ant-card { top: 0.4rem; left: 0.4rem; max-height: calc(100% - 0.8rem); font-size: 0.75rem; }
  .controls label, .stage > p { font-size: 0.72rem; }
  .toasts .toast { padding-block: 0; font-size: 0.72rem; }
}

/* A small stage has room for only the newest message, which comes first. */
@media (max-width: 700px), (max-height: 420px) {
  .toast + .toast { display: none; }
}

/* On a phone that's on its side, a card this wide would hide all of the sand. It scrolls if it
   would leave no room below it for its ant. */
@media (max-width: 700px) and (orientation: portrait) {
  .ant-card { width: calc(100% - 0.8rem); max-height: min(100% - 0.8rem, max(4.5rem, 100% - 7rem)); }
  .toasts { width: min(24rem, 100vw - 1rem); }
  .stage:has(~ * .toast) .ant-card { max-height: max(2rem, 100% - 7rem); }
}

/* A short window scrolls the card, and its buttons stay in sight while there's room for them. */
@media (width > 700px) and (max-height: 420px) {
  .ant-card { padding-bottom: 0; }
  .ant-card footer { position: sticky; bottom: 0; margin: 0.1rem -0.9rem 0; padding: 0.4rem 0.9rem; background: var(--moss); }
}

/* The smallest windows give up the title's line for the timeline's. */
@media (max-width: 700px) and (max-height: 420px) {
  .masthead h1 { position: absolute; clip-path: inset(50%); }
  .timeline { display: flex; align-items: center; }
  .timeline span { flex: 0 0 10rem; }
}
