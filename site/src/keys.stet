// What the chart and the deck share about the keyboard.

// An arrow in a chord is the browser's, as Alt and Left is Back.
pub fn is_chord(event: KeyEvent) -> Bool { event.alt or event.ctrl or event.meta }
