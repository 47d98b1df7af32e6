fn identity(name: Str) -> Text { named(name).identity() }

expect identity(" ÉVA  Lee ") == identity("e\u{301}va lee")
expect identity("Ann") != identity("Anne")

expect identity(each("Ann\u{a0}Lee", "Ann \u{3000}Lee\u{a0}", "A\u{ad}nn \u{200b} Lee"))
  == "ann lee"

test "changing the case of any letter leaves a person the same" {
  // No letter above this has a case.
  for code in 0..0x20000 {
    letter = Char.of(u32(code)) else continue
    if not (unicode.is_upper(letter) or unicode.is_lower(letter)) { continue }
    name = "a{letter}a"
    for other in [unicode.upper(name), unicode.lower(name), unicode.nfd(name)] {
      expect (name, identity(other)) == (name, identity(name))
    }
  }
}
