import unicode

// Reads what's printed as an approver would, who can't see some characters, or tell spaces apart.
fn as_read(printed: Str) -> Text {
  var text = "", rest = printed
  while rest.bytes.decode_char(0) is some((character, size)) {
    if rest.strip_prefix(`\u{`) is some(code) and code.cut('}') is (digits, some(after)) {
      text.push_char(Char.of(u32(digits.parse_digits(16) else 0)) else panic("it's a character"))
      rest = after
    } else {
      if not unicode.is_default_ignorable(character) {
        text.push_char(if unicode.is_printable(character) { character } else { ' ' })
      }

      rest = rest[if character == '\\' { 2 } else { size }..]
    }
  }

  text
}

test "any text can be read exactly from how it's printed" (text: Text) {
  expect as_read(escaped(text)) == text
}

test "every character can be read exactly from how it's printed" {
  set_time_limit(120s)
  for code in 0..=0x10ffff {
    character = Char.of(u32(code)) else continue
    printed = escaped("{character}")
    expect as_read(printed) == "{character}"
    expect not printed.chars.any(c => c.is_unsafe_to_print())
  }
}

test "letters of any language are printed as they are" {
  text = each("Işık Çelik", "e\u{301}", "道路委員会", "मार्ग", "€5 ½")
  expect escaped(text) == text
}
