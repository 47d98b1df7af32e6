// Decides whether a name will do, on the command line or in a rule. people.stet decides whether two
// names are one person.
//
// Every name is a label, and a new one also needs a letter or a digit. Earlier versions didn't ask
// for that, so a name that they saved can still play the role that it was saved for. Otherwise a
// table or a proposal could be stuck.
import unicode
import ./engine { Engine }
import ./people { Person }

// A title, or a name that may be one from the store, which `admit` checks once that's loaded.
pub type Label = Text where is_label(it), "must be one line of text"

pub type NewName = Label where has_letter_or_digit(it), "must have a letter or a digit"

pub table Flaw       | may_be_saved: Bool | message: Str {
  not_a_label        | false              | "a name must be one line of text"
  no_letter_or_digit | true               | "a name must have a letter or a digit"
  listed_twice       | true               | "this person is listed twice"
}

// Whether it's one line, with something that can be seen.
fn is_label(text: Str) -> Bool {
  text.chars.any(c => not (c.is_space() or unicode.is_default_ignorable(c)))
    and not text.chars.any(c => c.is_unsafe_to_print())
}

fn has_letter_or_digit(name: Str) -> Bool {
  name.chars.any(c => {
    (unicode.is_letter(c) or unicode.is_digit(c)) and not unicode.is_default_ignorable(c)
  })
}

// Checks the next name in a rule, and adds its identity to those that the rule has listed.
pub fn flaw_in_rule(name: Str, edit listed: Set<Text>) -> Flaw? {
  if not is_label(name) { return :not_a_label }
  if not has_letter_or_digit(name) { return :no_letter_or_digit }
  if not listed.add(people.named(name).identity()) { return :listed_twice }
  none
}

// What a name may have been saved as. An `id` is a pending proposal's number.
pub type Role = listed_in_a_rule | author_of(id: Int) | signer_of(id: Int)

// Accepts a label that would do as a new name, or that the store has in this role.
pub fn admit(name: Label, role: Role, state: Engine) -> Person {
  person = people.named(name)
  if not (has_letter_or_digit(name) or is_saved(person, role, state)) {
    fail Flaw.no_letter_or_digit
  }

  person
}

// This compares spellings, since all names of only punctuation and symbols have one identity.
fn is_saved(person: Person, role: Role, state: Engine) -> Bool {
  match role {
    :listed_in_a_rule => state.database.rules.any((_, rule) => {
      rule.names.any(listed => people.named(listed).name == person.name)
    })
    :author_of(id) => state.pending.get(id)?.author().name == person.name
    :signer_of(id) => state.pending.get(id) is some(parked)
      and parked.sign_offs.any((_, given) => given.stamp.by.name == person.name)
  }
}
