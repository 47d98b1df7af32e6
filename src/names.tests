test "a title has to be visible and safe to print, and a new name has to name somebody too" {
  set_time_limit(120s)
  for code in 0..=0x10ffff {
    character = Char.of(u32(code)) else continue
    text = " {character}"
    is_visible = not (character.is_space() or unicode.is_default_ignorable(character))
    is_title = is_visible and not character.is_unsafe_to_print()
    expect (code, Label.of(text) is not none) == (code, is_title)

    category = unicode.category(character).label
    is_name = is_title and (category.starts_with("L") or category == "Nd")
    expect (code, NewName.of(text) is not none) == (code, is_name)
    if is_name { expect not people.named(text).identity().is_empty() }
  }
}
