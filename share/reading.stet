// When two names count as the same, both on the map and in a field.
import unicode

// A name as a courier reads it, with no capitals, nothing invisible, and one space for each gap.
pub fn as_read(name: Str) -> Text {
  var visible = ""
  for character in name.chars {
    if character.is_space() {
      if not visible.ends_with(" ") { visible.push(' ') }
    } else if not is_invisible(character) {
      visible.push_char(character)
    }
  }

  unicode.name_key(visible)
}

fn is_invisible(character: Char) -> Bool {
  unicode.is_default_ignorable(character) or unicode.category(character) is :control
}
