// Writing a leg or a trip with arrows, which have to point the way that it's walked.

pub fn between(names: [Text]) -> Text { names.map(name => set_apart(name)).join(" → ") }

// A browser would lay out two right-to-left names and their arrow as one run, with the first name
// on the right. Between these invisible marks, a name is laid out alone, as it is on the map.
// Searching and sorting ignore them.
const left_to_right_isolate = "\u{2066}"
const end_of_isolate = "\u{2069}"

// Nothing before this is written from right to left, or controls the direction.
const start_of_hebrew = '\u{590}'

fn set_apart(name: Str) -> Text {
  var inside = "", is_plain = true
  for character in name.chars {
    if character >= start_of_hebrew { is_plain = false }

    // The name's own isolates, or the end of a paragraph, would break it out of ours.
    match character {
      '\u{2066}'..='\u{2069}' => {}
      '\n' | '\r' | '\u{1c}'..='\u{1e}' | '\u{85}' | '\u{2029}' => inside.push(' ')
      else => inside.push_char(character)
    }
  }

  if is_plain { Text(name) } else { "{left_to_right_isolate}{inside}{end_of_isolate}" }
}

expect between(["Depot", "Café"]) == "Depot → Café"
expect between(["מחסן", "Depot"]) == "\u{2066}מחסן\u{2069} → Depot"
