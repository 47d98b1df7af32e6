// Who did something, and when. Names are taken on trust.
import unicode

// Two spellings of a name have the same key, so that "Ann" can't approve what "ann" proposed.
pub data Person { name: Text, key: Text }
pub data Stamp { by: Person, at: Moment }

pub fn named(name: Str) -> Person {
  tidy = unicode.trim(name).words().list().join(" ")
  Person { name: tidy, key: unicode.name_key(tidy) }
}

expect named(" ÉVA  Lee ").key == named("e\u{301}va lee").key
expect named("Ann").key != named("Anne").key
