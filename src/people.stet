// Who did something, and when. Names are taken on trust.
import unicode

// Two spellings of a name have the same key, so that "Ann" can't approve what "ann" proposed.
pub data Person { name: Text, key: Text }
pub data Stamp { by: Person, at: Moment }

pub fn named(name: Str) -> Person { Person { name: evenly_spaced(name), key: key_of(name) } }

pub fn Person.identity(self) -> Text { key_of(@name) }

fn key_of(name: Str) -> Text {
  visible = unicode.split_where(name, c => unicode.is_default_ignorable(c)).join("")
  unicode.name_key(evenly_spaced(visible))
}

fn evenly_spaced(name: Str) -> Text { unicode.words(name).join(" ") }

// Like `named`, but someone who's already known keeps the key that was saved for them. Keys that
// older versions saved can have a no-break space or an invisible character in them.
pub fn named_among(name: Str, known: [Person]) -> Person {
  person = named(name)
  same = known.first_where(other => named(other.name).key == person.key) else return person
  Person { ..person, key: same.key }
}

expect named(" ÉVA  Lee ").key == named("e\u{301}va lee").key
expect named("Ann").key != named("Anne").key

expect named(each("Ann\u{a0}Lee", "Ann \u{3000}Lee\u{a0}", "A\u{ad}nn \u{200b} Lee")).key
  == "ann lee"
