// A protected table's rule says who has to sign a change to it.
import ./values { Value }

// The names are kept as the script wrote them.
pub data Rule { needed: Int, names: List<Text> } where 1 <= needed <= names.size

// Each protected table's rule.
pub type Rules = Map<Text, Rule>

pub fn Rule.description(self) -> Text {
  "{@needed} of {@names.map(name => Value.text(name).literal()).join(", ")}"
}
