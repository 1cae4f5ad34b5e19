/* The page has two layouts, and a screen gets exactly one of them. These rules are for both. */
.page { --lane: 0px; margin: 0 auto; background: none }
.easel, .findings { display: grid; grid-template-columns: minmax(0, 1fr); gap: 10px }
.chart-slot { margin: 0; padding: 0; outline: none }

/* On a phone the caption leaves for the foot of the screen, and the page mustn't jump. */
.caption-slot { height: 40px; margin: -6px 0 }

/* A finger on the chart paints, so it needs a lane to scroll in. That's 44px, and 16px more because
   a browser gives the chart any touch that grazes it. */
@media (any-pointer: coarse) {
  .page { --lane: 60px }
}

/* One column suits a phone even when it's wide, since then a swipe anywhere scrolls everything. A
   query can't be given a name, so this one is repeated, and all three must agree: it's negated
   below, and spotlight.css has it for a pinned total's bar. test/layouts.py tries its edges. */
@media (width < 900px) or ((any-pointer: coarse) and (height < 520px)) {
  .page { max-width: 656px; padding: 0 8px 120px }
  .notice-slot, .streets-slot { margin-bottom: 4px }
  .findings { margin-top: 10px }

  /* That leaves a lane on each side of the chart, or else one above or below it. The chart is never
     smaller than 304px, which is what a screen 320px wide has room for. */
  .chart-slot { width: 100%; max-width: max(304px, 100svmax - 2 * var(--lane)); margin-inline: auto }

  /* The smallest chart and two lanes come to 304px + 2 * 60px = 424px. A screen that's under that
     both ways has no room for them, so a lane lies over the chart at its foot. */
  @media (any-pointer: coarse) and (width < 424px) and (height < 424px) {
    .chart-slot::after {
      content: "Swipe here to scroll";
      position: sticky;
      bottom: 0;
      z-index: 2;
      display: grid;
      place-items: center;
      height: var(--lane);
      border-top: 1px solid var(--edge);
      background: var(--room);
      color: var(--soft-ink);
    }
  }
}

/* Every other screen has two columns. */
@media not ((width < 900px) or ((any-pointer: coarse) and (height < 520px))) {
  .page {
    /* The chart is as large as it can be with its tools and its suits still in the window. */
    --chart-width: clamp(500px, 100dvh - 312px, 820px);
    max-width: calc(var(--chart-width) + 790px);
    padding: 0 20px 16px;
  }

  main {
    display: grid;
    grid-template-columns: min(var(--chart-width), 52%) minmax(0, 1fr);
    grid-template-rows: auto auto 1fr;
    grid-template-areas: "easel notice" "easel streets" "easel findings";
    align-items: start;
    gap: 0 20px;
  }

  /* The chart stays in view, so that it can light up for any total. */
  .easel { grid-area: easel; position: sticky; top: 8px }

  /* The streets, and the notice of a visit or of a damaged save, are beside the chart so that it
     doesn't move when a notice comes or goes. */
  .notice-slot { grid-area: notice; margin-bottom: 10px }
  .streets-slot { grid-area: streets; margin-bottom: 8px }
  .findings { grid-area: findings }

  /* In a short window the chart's column has its own scroll, or the page's would hide the chart's
     top rows. So that column needs a lane of its own. */
  @media (height < 740px) {
    main { grid-template-columns: min(var(--chart-width) + var(--lane), 52%) minmax(0, 1fr) }
    .easel { max-height: calc(100dvh - 16px); margin: -4px; padding: 4px; overflow-y: auto; grid-auto-rows: max-content }
    .chart-slot { margin-right: var(--lane) }
  }
}
