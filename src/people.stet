// Who did something, and when. Names are taken on trust.
import bytes { Bytes }
import unicode

pub type Person {
  pub readonly name: Text,
  key: Text,  // Never read, since it may be out of date. Earlier versions need it to load a store.
}

pub Person is Bytes
pub Person is Equal

pub data Stamp { by: Person, at: Moment }

pub fn named(name: Str) -> Person { Person { name: evenly_spaced(name), key: key_of(name) } }

// Two spellings of a name have the same identity, so that "Ann" can't approve what "ann" proposed.
pub fn Person.identity(self) -> Text { key_of(@name) }

fn key_of(name: Str) -> Text {
  visible = unicode.split_where(name, c => unicode.is_default_ignorable(c)).join("")

  // Turkish pairs ı with I and i with İ, and other languages pair i with I, so all four are one.
  unicode.name_key(unicode.upper(evenly_spaced(visible))).replace("i\u{307}", "i")
}

fn evenly_spaced(name: Str) -> Text { unicode.words(name).join(" ") }
