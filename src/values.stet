// The values that cells hold, and how they're written for people.
import unicode

pub table Kind | description: Str {
  int          | "a number"
  text         | "text"
}

pub type Value = int(Int) | text(Text)

// A row has a value for each of its table's columns. The first is its key.
pub type Row = List<Value>

pub fn Value.kind(self) -> Kind {
  match self {
    :int(_) => :int
    :text(_) => :text
  }
}

// Orders values of one kind: numbers by size, and text by its bytes.
pub fn Value.sort_key(self) -> (Int, Str) {
  match self {
    :int(number) => (number, "")
    :text(text) => (0, text[..])
  }
}

// Quotes text as a script does, so that a value can't pass for part of the line around it.
pub fn Value.literal(self) -> Text {
  match self {
    :int(number) => "{number}"
    :text(text) => "'{escaped(text).replace("'", "''")}'"
  }
}

// Spells out the characters with which a text could forge or hide a line of a preview, and those
// that can't be seen, with which it could pass for another text.
pub fn escaped(text: Str) -> Text {
  var shown = ""
  for character in text.chars {
    if character == '\\' {
      shown.add("\\\\")
    } else if not unicode.is_printable(character) or unicode.is_default_ignorable(character) {
      shown.add("\\u\{{Int(character).hex(1)}}")
    } else {
      shown.push_char(character)
    }
  }

  shown
}

expect Value.int(-3).literal() == "-3"
expect Value.text("mayor's café").literal() == "'mayor''s café'"
expect Value.text("a\nb").literal() == `'a\u{a}b'`
expect Value.text(`a\u{a}b`).literal() == `'a\\u{a}b'`
