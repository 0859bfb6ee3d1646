@import "stet/look";

@palette { color: #f2a93b; gray: warm }

:root { --font-size: 14px; --radius: 10px; }

html, body { margin: 0; height: 100%; overflow: hidden; background: #120b10; }

/* The toolbar has the second row, however tall it is. A panel that's placed in the first can't reach it. */
main { position: fixed; inset: 0; display: grid; grid-template: minmax(0, 1fr) auto / 100%; container-type: inline-size; }
canvas { position: absolute; inset: 0; width: 100%; height: 100%; touch-action: none; outline-offset: -2px; }

.no-gpu { position: absolute; inset: 40% 1rem auto; text-align: center; }

.dye-rose { --dye: #ff3573; }
.dye-gold { --dye: #ffc827; }
.dye-blue { --dye: #21a2ff; }

.drop { display: inline-block; flex: none; width: 0.95em; height: 0.95em; border-radius: 0 50% 50% 50%; rotate: 45deg; background: radial-gradient(circle at 35% 60%, #fff9, #fff0 35%), var(--dye); box-shadow: 0 0 8px -1px var(--dye); }

.panel { position: absolute; color: var(--foreground); background: #140d14d9; border: 1px solid #ffffff1c; border-radius: 14px; }

.title { position: absolute; top: 10px; left: 18px; color: #fff3e2; z-index: 1; text-shadow: 0 1px 3px #000, 0 0 14px #140d20; pointer-events: none; }
.title h1 { margin: 0; font: italic 500 clamp(19px, 2vw, 28px) / 1.25 Georgia, "Iowan Old Style", serif; letter-spacing: 0; }
.title p { margin: 0; }

.toolbar { position: relative; grid-row: 2; width: fit-content; margin: 0 auto 10px; display: flex; flex-wrap: wrap; justify-content: center; gap: 4px 10px; padding: 5px; white-space: nowrap; }
.cluster { display: flex; align-items: center; gap: 4px; }
.toolbar [aria-pressed="true"] { background: #ffffff2b; }
.refill { display: flex; align-items: center; gap: 6px; padding: 0 6px; }
.zoom { position: absolute; right: 4px; bottom: 7px; width: 130px; }

.panel h2 { margin: 0; font-size: 1.05rem; }
.panel h3 { margin: 6px 0 0; font-size: 12px; font-weight: 500; color: var(--muted-foreground); }
.panel p { margin: 0; }

/* The card keeps to the left of the ant, between the title and the toolbar, and scrolls if that's too little room. */
.ant-card { grid-row: 1 / 2; left: 12px; bottom: 12px; width: min(270px, 50% - 56px); max-height: calc(100% - 12px - var(--above-card, 72px)); overflow-y: auto; display: grid; gap: 6px; padding: 8px 14px 14px; }
.ant-card header { display: flex; align-items: center; justify-content: space-between; margin-right: -8px; }
.ant-card .holding, .ant-card .marked { font-size: 12px; }
.gauge { display: flex; height: 10px; overflow: hidden; border-radius: 5px; background: #ffffff1c; }
.gauge span { background: var(--dye); transition: width 0.2s linear; }
.meetings { display: flex; gap: 4px; margin: 0; padding: 0; list-style: none; }
.meetings li { flex: 1; margin: 0; padding: 2px 0; text-align: center; border-radius: 6px; background: #ffffff14; font-variant-numeric: tabular-nums; }
.meetings .eager { color: #1a1208; background: var(--primary); }
.story { display: grid; gap: 4px; margin-top: 4px; padding-top: 10px; border-top: 1px solid #ffffff1c; }
.story .drop { margin-right: 8px; }
.story .mouths { font-size: 12px; }

/* A pinch that starts on the chart mustn't enlarge the page, which would put the toolbar out of reach. */
.pulse { top: 10px; right: 12px; width: 270px; display: grid; grid-template-columns: auto minmax(0, 1fr) auto; gap: 0 4px; padding: 4px 9px 3px; touch-action: none; }
.pulse p { grid-column: 1 / -1; margin-bottom: 6px; display: flex; justify-content: space-between; font-variant-numeric: tabular-nums; }
.pulse svg { display: block; width: 100%; height: 46px; overflow: visible; }
.scale, .times { display: flex; justify-content: space-between; font-size: 10px; line-height: 10px; font-variant-numeric: tabular-nums; }
.scale { flex-direction: column; margin: -5px 0; }
.scale.traffic { text-align: right; }
.times { grid-column: 2; margin: 6px 0 2px; color: var(--muted-foreground); }
.times span { width: 0; display: flex; justify-content: center; }
.pulse path { vector-effect: non-scaling-stroke; }
.pulse .grid { stroke: #ffffff24; }
.pulse .arrival { stroke: #fff; fill: #fff; }
.pulse .traffic { color: #ffd98a; }
.pulse .hunger { color: #c0a6f0; }
.pulse polygon { fill: currentColor; fill-opacity: 0.45; }
.pulse polyline { fill: none; stroke: currentColor; stroke-width: 2; stroke-linejoin: round; vector-effect: non-scaling-stroke; }

/* Unless there's room in the sky, the trace takes the title's place, and the chart's too once it's unfolded. */
.trace { top: 8px; left: 12px; width: min(340px, 100% - 24px); padding: 4px 4px 4px 10px; font-variant-numeric: tabular-nums; }
.trace header { display: flex; align-items: center; min-height: 34px; line-height: 1.2; }
.trace h2 { margin-right: auto; font-size: 14px; white-space: nowrap; }
.trace .drop { margin-right: 8px; vertical-align: -2px; }
.trace .prompt { flex: 1; color: #ffd98a; }
.trace:not(:has(button)) { pointer-events: none; }
.trace .summary { padding: 0 4px; font-size: 12px; text-align: right; }
.trace .details { display: none; grid-template-columns: auto minmax(0, 1fr) auto; gap: 10px; padding: 0 6px 3px 0; font-size: 11px; line-height: 16px; }
.trace dl { display: block; margin: 0; font-size: inherit; }
.trace dl div { display: flex; justify-content: space-between; gap: 4px; white-space: nowrap; }
.trace dt { font-size: inherit; color: var(--muted-foreground); }
.trace dd { min-width: 2.8em; margin: 0; text-align: right; }
.reach { display: flex; flex-direction: column; }
.reach svg { flex: 1 0 24px; width: 100%; min-height: 0; overflow: visible; background: #ffffff0d; }
.reach polyline { fill: none; stroke: var(--dye); stroke-width: 2; stroke-linejoin: round; vector-effect: non-scaling-stroke; }

.tallies { position: absolute; inset: 0; margin: 0; padding: 0; overflow: hidden; list-style: none; pointer-events: none; }
.tallies li { position: absolute; translate: -50% -100%; margin: 0; padding: 0 5px; border-radius: 8px; font-size: clamp(9px, 1.6vmin, 12px); line-height: 1.4; white-space: nowrap; font-variant-numeric: tabular-nums; color: #fff3e2; background: #140d14b0; }

@media (width < 1100px) or (height < 560px) {
  main:has(.trace) .title, main:has(.unfolded .details) .pulse, .unfolded .summary { display: none; }
  main:has(.unfolded .details) { --above-card: 124px; }
  .unfolded .details { display: grid; }
  .unfolded .fold svg { rotate: 180deg; }
}

dialog.accounts { width: min(640px, 100vw - 24px); max-width: none; font-variant-numeric: tabular-nums; }
dialog { background: #1c141b; }
dialog::backdrop { background: #0006; backdrop-filter: none; }
dialog.help { width: min(760px, 100vw - 24px); max-width: none; }
dialog h2 { outline: none; }
.help dl { display: block; columns: 2; column-gap: 32px; }

/* Refill's pipettes come down within 32.8% of the world's width from its middle, so the title and the chart keep outside that. */
@media (width >= 1100px) and (height >= 560px) {
  main { --clear-side: calc(50vw - min(100vw, 160vh) * 0.328); }
  .title { max-width: calc(var(--clear-side) - 18px); }
  .title h1 { font-size: min(1.75vw, 28px); line-height: 1.15; }
  .title p { margin-top: 3px; font-size: 13px; line-height: 1.3; }
  .pulse { width: clamp(196px, var(--clear-side) - 12px, 270px); }
  .trace { inset: 6px 0 auto; width: 510px; margin: 0 auto; padding-block: 2px; }
  .trace header { min-height: 28px; }
  .trace .prompt { text-align: center; }
  .trace .details { display: grid; grid-template-columns: 112px minmax(0, 1fr) 144px; gap: 20px; font-size: 12px; }
  .reach svg { margin-bottom: 5px; }
  .trace .summary, .trace .fold { display: none; }
}

/* A touch screen has larger text and buttons, so the room for the toolbar is measured in ems. */
@container (width < 87em) {
  .zoom { grid-row: 1 / 2; bottom: 4px; }
}

@container (width < 71em) {
  .long-label { display: none; }
}

@container (width < 64.25em) {
  .dye-label { display: none; }
}

@container (width < 56.5em) {
  .cluster:nth-child(2) svg { display: none; }
}

/* On a phone the toolbar takes two rows, and a pinch does the zooming. */
@media (width < 700px) {
  .title p { font-size: 12px; }
  .pulse { top: 60px; width: min(270px, 50% - 44px); }
  .toolbar { max-width: calc(100% - 12px); column-gap: 0; }
  .cluster { gap: 0; }
  .cluster:nth-child(2) { order: 1; gap: 6px; }
  .refill { margin: 0 7px; padding: 0; }
  .ant-card { bottom: 6px; max-height: calc(100% - 6px - var(--above-card, 60px)); }
  .zoom { display: none; }
}

@media (width < 700px) or (height < 500px) {
  .pulse { font-size: 12px; }
  .pulse svg { height: 24px; }
}

/* In a wide window the chart keeps to the corner, and to the east of the east gate, which is within 17% of the world's width from its middle. */
@media (width >= 568px) and (aspect-ratio >= 1) and ((width < 1100px) or (height < 560px)) {
  .pulse { top: 10px; width: min(270px, 50vw - 12px - min(100vw, 160vh) * 0.17); }
}

/* On a phone on its side it lies over the meadow, so it leaves as much of that as it can. */
@media (width >= 568px) and (height < 500px) {
  .pulse { max-width: 196px; }
}

/* In a tall window, the camera keeps the ant 35% of the way down, between the chart and the card. */
@media (width < 700px) and (aspect-ratio < 1) {
  .pulse, .trace { left: 12px; right: 12px; width: auto; }
  .ant-card { right: 12px; width: auto; max-height: calc(100% - 6px - 35dvh - 56px); }
}

/* Narrower buttons keep the toolbar to two rows. */
@media (width < 390px) {
  .toolbar .ghost { width: min(32px, (100vw - 112px) / 8); min-width: 0; padding: 0; }
}

/* A finger's buttons keep their height, and get narrower where that saves a row. */
@media (pointer: coarse) and ((width < 480px) or (700px <= width < 840px)) {
  .toolbar, .toolbar button { font-size: 14px; }
  .toolbar .ghost { width: min(44px, (100vw - var(--rest-of-row, 432px)) / 8); min-width: 0; padding: 0; }
}

@media (width < 480px) {
  .toolbar { --rest-of-row: 112px; }
}
