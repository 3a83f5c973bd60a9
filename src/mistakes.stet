// What can be wrong with a list, and how the quilter is told.
import ./grid { max_side }

pub type Mistake =
  | not_utf8
  | odd_line_break
  | control_character
  | unknown_line
  | bad_patch
  | bad_size(Text)
  | upright_in_color(Text)
  | upright_in_comment
  | hash_in_color(Text)
  | repeated_name(Text)
  | bad_apart
  | unknown_word(Text)
  | bad_swap
  | unknown_name(Text)
  | same_patch(Text)
  | different_sizes(Text, Text)

pub type ListError = no_patches | on_line(Int, Mistake)

pub fn ListError.message(self) -> Text {
  match self {
    :no_patches => "the list has no patches"
    :on_line(number, mistake) => "line {number}: {mistake.message()}"
  }
}

fn Mistake.message(self) -> Text {
  match self {
    :not_utf8 => "this isn't UTF-8 text"
    :odd_line_break => "this has an unusual line break, so save the list with LF or CR LF endings"
    :control_character => "this has a control character"
    :unknown_line => "a line has to begin with patch, apart or swap"
    :bad_patch => "expected patch NAME WIDTHxHEIGHT COLOR, and then upright or nothing"
    :bad_size(word) => "{word} isn't a size such as 4x6, with sides from 1 to {max_side}"
    :upright_in_color(word) => "expected a color and then upright as two words, but found {word}"
    :upright_in_comment => "upright is in the comment, so put it before the # or take it out"
    :hash_in_color(word) =>
      "the color {word} has a # in it, and a comment needs a space before its #"
    :repeated_name(name) => "there's already a patch called {name}"
    :bad_apart => "expected apart and then two words, each a name or a color"
    :unknown_word(word) => "no patch has the name or color {word}"
    :bad_swap => "expected swap and then the names of two patches"
    :unknown_name(word) => "no patch has the name {word}"
    :same_patch(name) => "{name} can't be swapped with itself"
    :different_sizes(a, b) => "{a} and {b} can't be swapped, since they aren't the same size"
  }
}
