// A protected table's rule says who has to sign a change to it.
import ./people { Person }
import ./values { Value }

// The names are kept as the script wrote them.
pub data Rule { needed: Int, names: List<Text> } where 1 <= needed <= names.size

// Each protected table's rule.
pub type Rules = Map<Text, Rule>

pub spec fn Rule.lists(self, person: Person) -> Bool {
  any name in @names { people.named(name).identity() == person.identity() }
}

// These are never saved, since a later version may tell names apart differently.
pub fn Rule.identities(self) -> Set<Text> {
  claim every person: Person { result.has(person.identity()) == @lists(person) }

  Set.of(@names.map(name => people.named(name).identity()))
}

pub fn Rule.description(self) -> Text {
  "{@needed} of {@names.map(name => Value.text(name).literal()).join(", ")}"
}
