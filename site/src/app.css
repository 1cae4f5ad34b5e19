.page { max-width: 1500px; margin: 0 auto; padding: 0 20px 16px }

main {
  display: grid;
  grid-template-columns: clamp(440px, 100dvh - 312px, 50%) minmax(0, 720px);
  align-items: start;
  justify-content: center;
  gap: 20px;
}

/* The chart stays in view, so that it can light up for any total. */
.easel { position: sticky; top: 8px }
.easel, .findings { display: grid; grid-template-columns: minmax(0, 1fr); gap: 10px }

/* On a phone the caption leaves for the foot of the screen, and the page mustn't jump. */
.caption-slot { height: 40px; margin: -6px 0 }

@media (width < 900px) {
  .page { padding: 0 8px 120px }
  main { grid-template-columns: minmax(0, 640px); gap: 10px }
  .easel { position: static }
}
