// Whether a person meant a click or a key as an answer to the question that they can see.

// The second click of a double click would land on the next question, which nobody has read.
pub fn is_deliberate(click: PointerEvent) -> Bool { click.click_count <= 1 }

// A key that's held down would answer questions that nobody has read.
pub fn is_fresh(key: KeyEvent) -> Bool { not key.repeat }
