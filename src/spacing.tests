// Lets a test read a table or a screen without counting the spaces in it.

// The words of a text on one line, with single spaces.
pub fn squeezed(text: Str) -> Text { text.words().list().join(" ") }

pub fn squeezed_lines(text: Str) -> List<Text> { text.lines().map(line => squeezed(line)) }
