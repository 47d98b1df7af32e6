import ./people

test "a name is accepted if it names somebody and is safe to print" {
  set_time_limit(120s)
  for code in 0..=0x10ffff {
    character = Char.of(u32(code)) else continue
    name = " {character}"
    is_somebody = not people.named(name).identity().is_empty()
    expect (code, is_label(name)) == (code, is_somebody and not character.is_unsafe_to_print())
  }
}
