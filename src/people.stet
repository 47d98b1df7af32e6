// Who did something, and when. Names are taken on trust.
import bytes { Bytes }
import unicode

pub type Person {
  pub readonly name: Text,
  key: Text,  // Never read, since it may be out of date. Earlier versions need it to load a store.
}

pub Person is Bytes
pub Person is Equal

pub data Stamp { by: Person, at: Moment }

pub fn named(name: Str) -> Person { Person { name: evenly_spaced(name), key: key_of(name) } }

// Two spellings of a name have the same identity, so that "Ann" can't approve what "ann" proposed.
pub fn Person.identity(self) -> Text { key_of(@name) }

fn key_of(name: Str) -> Text {
  var plain = ""
  for c in name.chars {
    if unicode.is_punctuation_or_symbol(c) {
      plain.push(' ')
    } else if c is '０'..='９' | 'Ａ'..='Ｚ' | 'ａ'..='ｚ' {
      plain.add(unicode.nfkc("{c}"))
    } else if not is_invisible(c) {
      plain.push_char(c)
    }
  }

  // Turkish pairs ı with I and i with İ, and other languages pair i with I, so all four are one.
  folded = unicode.name_key(unicode.upper(plain)).replace("i\u{307}", "i")

  // A mark that's on no letter goes too, since a symbol such as ≠ can be typed as = and a mark.
  words = unicode.words(folded).map(word => unicode.split_prefix_where(word, is_mark).1)
  evenly_spaced(words.join(" "))
}

fn is_invisible(c: Char) -> Bool {
  unicode.is_default_ignorable(c) or unicode.category(c) is :format
}

fn is_mark(c: Char) -> Bool {
  unicode.category(c) is :nonspacing_mark | :spacing_mark | :enclosing_mark
}

fn evenly_spaced(name: Str) -> Text { unicode.words(name).join(" ") }
