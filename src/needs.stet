// Which sign-offs a change needs. It's judged by the rules in force, and never by those that it
// sets.
import ./effects { Effects }
import ./rules { Rules }

// Whether the preview has a line for this table's rule, or for one of its rows.
pub spec fn touches(changes: Effects, table_name: Str) -> Bool {
  any target, _ in changes { target.table_name == table_name }
}

// The protected tables that these changes touch, in order of name.
pub fn protected_tables(changes: Effects, in_force: Rules) -> List<Text> {
  claim every name in result { in_force.has(name) and touches(changes, name) }
  claim every target, _ in changes {
    result.has(target.table_name) == in_force.has(target.table_name)
  }

  var names = Set<Text>()
  for target, _ in changes {
    if in_force.has(target.table_name) { names.add(target.table_name) }
  }

  names.keys().sorted()
}
