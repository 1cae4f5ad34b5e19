/* It's beside the buttons, so that it doesn't push them out of a short window. */
.warning { flex: 1 1 240px; font-weight: 600; line-height: 1.2 }
footer { align-items: center }

/* In a short window only the fields scroll, so the buttons stay in view. */
.editor { display: flex; flex-direction: column; width: min(36rem, 100vw - 2rem) }
form { display: flex; flex-direction: column; gap: 12px; min-height: 0 }
form > * { margin-block: 0 }
.fields { display: grid; gap: 12px; min-height: 0; margin: -4px; padding: 4px; overflow-y: auto }
.fields p { margin: 0 }

/* A range's box still grows with its text. */
@media (height < 760px) {
  textarea { min-height: 0 }
}

/* The line is there even when it's empty, so that the box doesn't jump as a card is typed. */
.objection { min-height: 1lh }
input { scroll-margin-bottom: 2lh }
