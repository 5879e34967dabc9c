// Small helpers for English and for laying out lines.
import unicode/wrapping

pub const width = 78

// "a, b and c"
pub fn listed(items: [Text]) -> Text {
  if items.size <= 1 { return items.join("") }
  "{items[..items.size - 1].join(", ")} and {items[items.size - 1]}"
}

// The game's own words are all ASCII.
pub fn capitalized(text: Str) -> Text {
  "{text.first_bytes(1).upper_ascii()}{text[min(1, text.size)..]}"
}

// Wraps the text beside a label, and indents the later lines to match. Each line ends with a
// newline.
pub fn paragraph(label: Str, text: Str) -> Text {
  rows = wrapping.at_spaces(text, F64(width - label.size), word => F64(word.size))
  "{label}{rows.join("\n" + " ".repeat(label.size))}\n"
}

expect listed(["a"]) == "a"
  and listed(["a", "b"]) == "a and b"
  and listed(["a", "b", "c"]) == "a, b and c"

expect capitalized("the Holts") == "The Holts"
expect paragraph("Mon ", "{"x".repeat(70)} one two") == "Mon {"x".repeat(70)} one\n    two\n"
