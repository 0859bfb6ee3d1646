@import "stet/look";

@palette { color: #f2a93b; gray: warm }

:root { --font-size: 14px; --radius: 10px; }

html, body { margin: 0; height: 100%; overflow: hidden; background: #120b10; }

/* The toolbar has the second row, however tall it is. A panel that's placed in the first can't reach it. */
main { position: fixed; inset: 0; display: grid; grid-template: minmax(0, 1fr) auto / 100%; container-type: inline-size; }
canvas { position: absolute; inset: 0; width: 100%; height: 100%; touch-action: none; outline-offset: -2px; }

.no-gpu { position: absolute; inset: 40% 1rem auto; text-align: center; }

.dye-rose { --dye: #ff3573; }
.dye-gold { --dye: #ffc827; }
.dye-blue { --dye: #21a2ff; }

.drop { display: inline-block; flex: none; width: 0.95em; height: 0.95em; border-radius: 0 50% 50% 50%; rotate: 45deg; background: radial-gradient(circle at 35% 60%, #fff9, #fff0 35%), var(--dye); box-shadow: 0 0 8px -1px var(--dye); }

.panel { position: absolute; color: var(--foreground); background: #140d14d9; border: 1px solid #ffffff1c; border-radius: 14px; }
.panel h2 { margin: 0; font-size: 1.05rem; }
.panel h3 { margin: 6px 0 0; font-size: 12px; font-weight: 500; color: var(--muted-foreground); }
.panel p { margin: 0; }

/* ---- The title, the trace and the dialogs ---- */

.title { position: absolute; top: 10px; left: 18px; color: #fff3e2; z-index: 1; text-shadow: 0 1px 3px #000, 0 0 14px #140d20; pointer-events: none; }
.title h1 { margin: 0; font: italic 500 clamp(19px, 2vw, 28px) / 1.25 Georgia, "Iowan Old Style", serif; letter-spacing: 0; }
.title p { margin: 0; }

.trace { top: 8px; left: 12px; width: min(340px, 100% - 24px); padding: 4px 4px 4px 10px; font-variant-numeric: tabular-nums; }
.trace header { display: flex; align-items: center; min-height: 34px; line-height: 1.2; }
.trace h2 { margin-right: auto; font-size: 14px; white-space: nowrap; }
.trace .drop { margin-right: 8px; vertical-align: -2px; }
.trace .prompt { flex: 1; color: #ffd98a; }
.trace:not(:has(button)) { pointer-events: none; }
.trace .summary { padding: 0 4px; font-size: 12px; text-align: right; }
.trace .details { display: none; grid-template-columns: auto minmax(0, 1fr) auto; gap: 10px; padding: 0 6px 3px 0; font-size: 11px; line-height: 16px; }
.trace dl { display: block; margin: 0; font-size: inherit; }
.trace dl div { display: flex; justify-content: space-between; gap: 4px; white-space: nowrap; }
.trace dt { font-size: inherit; color: var(--muted-foreground); }
.trace dd { min-width: 2.8em; margin: 0; text-align: right; }
.reach { display: flex; flex-direction: column; }
.reach svg { flex: 1 0 24px; width: 100%; min-height: 0; overflow: visible; background: #ffffff0d; }
.reach polyline { fill: none; stroke: var(--dye); stroke-width: 2; stroke-linejoin: round; vector-effect: non-scaling-stroke; }

.tallies { position: absolute; inset: 0; margin: 0; padding: 0; overflow: hidden; list-style: none; pointer-events: none; }
.tallies li { position: absolute; translate: -50% -100%; margin: 0; padding: 0 5px; border-radius: 8px; font-size: clamp(9px, 1.6vmin, 12px); line-height: 1.4; white-space: nowrap; font-variant-numeric: tabular-nums; color: #fff3e2; background: #140d14b0; }

dialog.accounts { width: min(640px, 100vw - 24px); max-width: none; font-variant-numeric: tabular-nums; }
dialog { background: #1c141b; }
dialog::backdrop { background: #0006; backdrop-filter: none; }
dialog.help { width: min(760px, 100vw - 24px); max-width: none; }
dialog h2 { outline: none; }
.help dl { display: block; columns: 2; column-gap: 32px; }

/* ---- The toolbar ---- */

.toolbar { position: relative; grid-row: 2; width: fit-content; margin: 0 auto 10px; display: flex; flex-wrap: wrap; justify-content: center; gap: 4px 10px; padding: 5px; white-space: nowrap; }
.cluster { display: flex; align-items: center; gap: 4px; }
.toolbar [aria-pressed="true"] { background: #ffffff2b; }
.refill { display: flex; align-items: center; gap: 6px; padding: 0 6px; }
.zoom { position: absolute; right: 4px; bottom: 7px; width: 130px; }

/* As room runs out, the zoom buttons move above the toolbar, which then drops words and icons to keep
   to one row. A touch screen has larger text and buttons, so the room is measured in ems. */
@container (width < 87em) { .zoom { grid-row: 1 / 2; bottom: 4px; } }
@container (width < 71em) { .long-label { display: none; } }
@container (width < 64.25em) { .dye-label { display: none; } }
@container (width < 56.5em) { .cluster:nth-child(2) svg { display: none; } }

/* ---- Where things are in the picture ----
   These must match the code that each one names, which has a note that leads back here. */

main {
  /* With the whole world in view. It's land.width by land.height, or 1.6 times as wide as it's tall. */
  --world-width: min(100vw, 160vh);

  /* The room at each side that Refill's pipettes never cross. They come down keeper.least_from_edge
     inside the world, and a drop's radius is 13, so that's (800 - 290 + 13) / 1600 from the middle,
     rounded up. */
  --beside-pipettes: calc(50vw - var(--world-width) * 0.328);

  /* The room beyond the east gate of nest.tunnels, whose rim is (1035 + 12 - 800) / 1600 from the
     middle. The rest of the 0.17 is a margin. */
  --beside-gate: calc(50vw - var(--world-width) * 0.17);

  /* How far down a tall window the camera keeps a followed ant: half way, less viewpoint.lift_when_tall. */
  --down-to-ant: 35dvh;

  /* At director.close_up_pixels_per_unit, a full worker reaches 40px from her middle. This adds a margin. */
  --clear-of-ant: 56px;
}

/* ---- The size of the window ----
   The chart and the card each have one rule, at the end of this file, which these values feed. */

main {
  /* The title ends 60px down at most, and a folded trace 54px. This adds the card's gap.
     viewpoint.title_height keeps the meadow below them too. */
  --below-title: 72px;
  --above-card: var(--below-title);
  --below-card: 12px;
  --card-width: min(270px, 50% - var(--clear-of-ant));

  --narrow-chart: 196px;
  --widest-chart: 270px;
  --chart-top: 10px;
  --chart-width: var(--widest-chart);
  --chart-font-size: 1em;
  --plot-height: 46px;

  /* What a row of the toolbar needs besides its eight small buttons: 277px for the three with words,
     81px for Refill, 48px of gaps, 12px of padding and border, and 7px to spare at each side. */
  --rest-of-row: 432px;
}

/* Narrow: the toolbar takes two rows, a pinch does the zooming, and the words are smaller. */
@media (width < 700px) {
  main {
    /* The title is shorter here, so this is a folded trace's 54px and the card's gap. */
    --below-title: 60px;
    --below-card: 6px;
    --chart-font-size: 12px;
    --plot-height: 24px;

    /* The buttons with words have their own row, which leaves 83px for Refill, 12px of padding and
       border, 12px of margins, and 5px to spare. */
    --rest-of-row: 112px;
  }

  .title p { font-size: 12px; }
  .toolbar { max-width: calc(100% - 12px); column-gap: 0; }
  .cluster { gap: 0; }
  .cluster:nth-child(2) { order: 1; gap: 6px; }
  .refill { margin: 0 7px; padding: 0; }
  .zoom { display: none; }
}

/* Short: the chart lies over the meadow, so it leaves as much of that as it can. */
@media (height < 500px) {
  main { --widest-chart: var(--narrow-chart); --chart-font-size: 12px; --plot-height: 24px; }
}

/* Less than a desktop: the trace takes the title's place, and the chart's too once it's unfolded. */
@media (width < 1100px) or (height < 560px) {
  main:has(.trace) .title, main:has(.unfolded .details) .pulse, .unfolded .summary { display: none; }
  .unfolded .details { display: grid; }
  .unfolded .fold svg { rotate: 180deg; }

  /* An unfolded trace ends 121px down at most. */
  main:has(.unfolded .details) { --below-title: 124px; }
}

/* ---- The shape of the window ----
   A window matches one of these four at most, and nothing else sets --chart-top or --chart-width.
   An upright tablet matches none, and keeps the values above. */

/* A desktop: the title and the chart keep clear of Refill's pipettes, and the trace has room in the sky. */
@media (width >= 1100px) and (height >= 560px) {
  main { --chart-width: clamp(var(--narrow-chart), var(--beside-pipettes) - 12px, var(--widest-chart)); }
  .title { max-width: calc(var(--beside-pipettes) - 18px); }
  .title h1 { font-size: min(1.75vw, 28px); line-height: 1.15; }
  .title p { margin-top: 3px; font-size: 13px; line-height: 1.3; }
  .trace { inset: 6px 0 auto; width: 510px; margin: 0 auto; padding-block: 2px; }
  .trace header { min-height: 28px; }
  .trace .prompt { text-align: center; }

  /* Each list is as wide as its longest row needs, and the curve has the rest. */
  .trace .details { display: grid; grid-template-columns: 112px minmax(0, 1fr) 144px; gap: 20px; font-size: 12px; }
  .reach svg { margin-bottom: 5px; }
  .trace .summary, .trace .fold { display: none; }
}

/* A smaller window that's wide, or a phone on its side: the chart keeps clear of the east gate. */
@media (width >= 568px) and (aspect-ratio >= 1) and ((width < 1100px) or (height < 560px)) {
  main { --chart-width: min(var(--widest-chart), var(--beside-gate) - 12px); }
}

/* An upright phone: the panels span it, with the followed ant between the chart and the card. */
@media (width < 700px) and (aspect-ratio < 1) {
  main {
    --chart-top: var(--below-title);
    --chart-width: calc(100% - 24px);
    --card-width: calc(100% - 24px);
    --above-card: calc(var(--down-to-ant) + var(--clear-of-ant));
  }

  .trace { width: calc(100% - 24px); }
}

/* Smaller than a phone on its side: the chart goes below the title, to the right of the followed ant. */
@media (width < 568px) and (aspect-ratio >= 1) {
  main { --chart-top: var(--below-title); --chart-width: calc(50% - 44px); }
}

/* ---- What those values place ---- */

/* The three syrups and the five tools keep their height, and get narrower where that saves a row.
   A finger's start out larger, so they need that in more windows, along with smaller text. */
@media (width < 390px) or ((pointer: coarse) and ((width < 480px) or (700px <= width < 840px))) {
  .toolbar { --widest-button: 32px; }

  @media (pointer: coarse) {
    .toolbar { --widest-button: 44px; }
    .toolbar, .toolbar button { font-size: 14px; }
  }

  .toolbar .ghost { width: min(var(--widest-button), (100vw - var(--rest-of-row)) / 8); min-width: 0; padding: 0; }
}

/* The card keeps clear of the ant, between the title and the toolbar, and scrolls if that's too little room. */
.ant-card { grid-row: 1 / 2; left: 12px; bottom: var(--below-card); width: var(--card-width); max-height: calc(100% - var(--below-card) - var(--above-card)); overflow-y: auto; display: grid; gap: 6px; padding: 8px 14px 14px; }
.ant-card header { display: flex; align-items: center; justify-content: space-between; margin-right: -8px; }
.ant-card .holding, .ant-card .marked { font-size: 12px; }
.gauge { display: flex; height: 10px; overflow: hidden; border-radius: 5px; background: #ffffff1c; }
.gauge span { background: var(--dye); transition: width 0.2s linear; }
.meetings { display: flex; gap: 4px; margin: 0; padding: 0; list-style: none; }
.meetings li { flex: 1; margin: 0; padding: 2px 0; text-align: center; border-radius: 6px; background: #ffffff14; font-variant-numeric: tabular-nums; }
.meetings .eager { color: #1a1208; background: var(--primary); }
.story { display: grid; gap: 4px; margin-top: 4px; padding-top: 10px; border-top: 1px solid #ffffff1c; }
.story .drop { margin-right: 8px; }
.story .mouths { font-size: 12px; }

/* A pinch that starts on the chart mustn't enlarge the page, which would put the toolbar out of reach. */
.pulse { top: var(--chart-top); right: 12px; width: var(--chart-width); display: grid; grid-template-columns: auto minmax(0, 1fr) auto; gap: 0 4px; padding: 4px 9px 3px; font-size: var(--chart-font-size); touch-action: none; }
.pulse p { grid-column: 1 / -1; margin-bottom: 6px; display: flex; justify-content: space-between; font-variant-numeric: tabular-nums; }
.pulse svg { display: block; width: 100%; height: var(--plot-height); overflow: visible; }
.scale, .times { display: flex; justify-content: space-between; font-size: 10px; line-height: 10px; font-variant-numeric: tabular-nums; }
.scale { flex-direction: column; margin: -5px 0; }
.scale.traffic { text-align: right; }
.times { grid-column: 2; margin: 6px 0 2px; color: var(--muted-foreground); }
.times span { width: 0; display: flex; justify-content: center; }
.pulse path { vector-effect: non-scaling-stroke; }
.pulse .grid { stroke: #ffffff24; }
.pulse .arrival { stroke: #fff; fill: #fff; }
.pulse .traffic { color: #ffd98a; }
.pulse .hunger { color: #c0a6f0; }
.pulse polygon { fill: currentColor; fill-opacity: 0.45; }
.pulse polyline { fill: none; stroke: currentColor; stroke-width: 2; stroke-linejoin: round; vector-effect: non-scaling-stroke; }
