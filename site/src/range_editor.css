/* It's beside the buttons, so that it doesn't push them out of a short window. */
.warning { flex: 1 1 160px; font-weight: 600; line-height: 1.2 }
footer { align-items: center }
