.page {
  /* The chart is as large as it can be with its tools and its suits still in the window. */
  --chart-width: clamp(500px, 100dvh - 312px, 820px);
  --lane: 0px;
  max-width: calc(var(--chart-width) + 790px);
  margin: 0 auto;
  padding: 0 20px 16px;
  background: none;
}

/* A finger on the chart paints, so it needs a lane to scroll in. That's 44px, and 16px more because
   a browser gives the chart any touch that grazes it. */
@media (any-pointer: coarse) {
  .page { --lane: 60px }
}

main {
  display: grid;
  grid-template-columns: min(var(--chart-width), 52%) minmax(0, 1fr);
  grid-template-rows: auto auto 1fr;
  grid-template-areas: "easel notice" "easel streets" "easel findings";
  align-items: start;
  gap: 0 20px;
}

/* A visit's notice and the streets are beside the chart where there's room, so that it doesn't move. */
.notice-slot { grid-area: notice; margin-bottom: 10px }
.streets-slot { grid-area: streets; margin-bottom: 8px }
.street { margin: 0; padding: 0; outline: none }
.easel { grid-area: easel }
.findings { grid-area: findings }

/* The chart stays in view, so that it can light up for any total. */
.easel { position: sticky; top: 8px }
.easel, .findings { display: grid; grid-template-columns: minmax(0, 1fr); gap: 10px }

/* In a short window this column has its own scroll, or the page's would hide the chart's top rows. */
@media (width >= 900px) and (height < 740px) {
  .easel { max-height: calc(100dvh - 16px); margin: -4px; padding: 4px; overflow-y: auto; grid-auto-rows: max-content }
  main { grid-template-columns: min(var(--chart-width) + var(--lane), 52%) minmax(0, 1fr) }
  .street { margin-right: var(--lane) }
}

/* On a phone the caption leaves for the foot of the screen, and the page mustn't jump. */
.caption-slot { height: 40px; margin: -6px 0 }

/* One column suits a phone even when it's wide, since then a swipe anywhere scrolls everything. */
@media (width < 900px), (any-pointer: coarse) and (height < 520px) {
  .page { max-width: 656px; padding: 0 8px 120px }
  main { display: block }
  .notice-slot, .streets-slot { margin-bottom: 4px }
  .easel { position: static; max-height: none; margin: 0 0 10px; padding: 0; overflow: visible }

  /* That leaves a lane on each side of the chart, or else one above or below it. */
  .street { width: 100%; max-width: max(304px, 100svmax - 2 * var(--lane)); margin: 0 auto }
}

/* Here even the smallest chart leaves no lane, so one lies over it at the foot of the screen. */
@media (any-pointer: coarse) and (width < 424px) and (height < 424px) {
  .street::after {
    content: "Swipe here to scroll";
    position: sticky;
    bottom: 0;
    z-index: 2;
    display: grid;
    place-items: center;
    height: var(--lane);
    border-top: 1px solid var(--edge);
    background: var(--room);
    color: var(--soft-ink);
  }
}
