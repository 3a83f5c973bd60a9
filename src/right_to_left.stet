// A viewer that follows Unicode's rules for right-to-left text would reverse two Hebrew or Arabic
// words along with all that's between them. A mark on each side of a word keeps it in its place.
import unicode

const left_to_right_mark: Char = '\u{200e}'

// Returns a name or a color as it's to be printed, which is between marks if it needs them. They
// take no room.
pub fn marked(word: Str) -> Text {
  if needs_marks(word) { "{left_to_right_mark}{word}{left_to_right_mark}" } else { word }
}

fn needs_marks(word: Str) -> Bool {
  not word.is_ascii()
    and word.chars.any(c => unicode.is_letter(c) and unicode.script(c) is :hebrew | :arabic)
}
