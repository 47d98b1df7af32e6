fn identity(name: Str) -> Text { named(name).identity() }

expect identity(" ÉVA  Lee ") == identity("e\u{301}va lee")
expect identity("Ann") != identity("Anne")

expect identity(each("Ann\u{a0}Lee", "Ann \u{3000}Lee\u{a0}", "A\u{ad}nn \u{200b} Lee"))
  == "ann lee"

test "changing the case of any letter leaves a person the same" {
  // No letter above this has a case.
  for code in 0..0x20000 {
    letter = Char.of(u32(code)) else continue
    if not (unicode.is_upper(letter) or unicode.is_lower(letter)) { continue }
    name = "a{letter}a"
    for other in [unicode.upper(name), unicode.lower(name), unicode.nfd(name)] {
      expect (name, identity(other)) == (name, identity(name))
    }
  }
}

// What a reader takes the character for in a name, or none if it's just itself.
fn read_as(character: Char) -> Text? {
  category = unicode.category(character).label
  if category == "Cf" or unicode.is_default_ignorable(character) { return "" }
  if category[0] is 'P' | 'S' or character.is_space() { return " " }
  plain = unicode.nfkc("{character}")
  is_width_form = character is '\u{ff00}'..='\u{ffef}'
  if is_width_form and plain.is_ascii() { plain } else { none }
}

test "every character in a name counts as what a reader takes it for" {
  set_time_limit(120s)
  for code in 0..=0x10ffff {
    character = Char.of(u32(code)) else continue
    name = "a{character}b"
    found = identity(name)
    if read_as(character) is some(plain) {
      expect (code, found) == (code, "a{plain.lower_ascii()}b")
    } else {
      expect (code, found is "ab" | "a b") == (code, false)
    }

    decomposed = unicode.nfd(name)
    if decomposed != name { expect (code, identity(decomposed)) == (code, found) }
  }
}

test "an accent stays on its letter, however that's written" {
  expect identity(each("\u{ff25}\u{301}va", "E\u{fff9}\u{301}va", "(Éva)")) == "éva"
}

test "accents, look-alike letters and the gaps between words tell names apart" {
  expect identity(each("Ánn Lee", "\u{410}nn Lee", "\u{1d400}nn Lee", "AnnLee", "An-n Lee"))
    != identity("Ann Lee")
}
