// A viewer that follows Unicode's rules for right-to-left text would reverse two Hebrew or Arabic
// words along with all that's between them. A mark on each side of a word keeps it in its place.
import unicode

// The left-to-right mark, which takes no room.
pub const mark: Char = '\u{200e}'

pub fn needs_marks(text: Str) -> Bool {
  not text.is_ascii()
    and text.chars.any(c => unicode.is_letter(c) and unicode.script(c) is :hebrew | :arabic)
}

// Returns the word between marks, if it needs them.
pub fn marked(word: Str) -> Text {
  if needs_marks(word) { "{mark}{word}{mark}" } else { word }
}

// Does that for each word of some lines, in which spaces part the words.
pub fn mark_words(take text: Text) -> Text {
  if not needs_marks(text) { return text }
  text.split('\n').map(line => line.split(' ').map(word => marked(word)).join(" ")).join("\n")
}
