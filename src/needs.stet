// Which sign-offs a change needs. It's judged by the rules in force, and never by those that it
// sets.
import ./effects { Effects }
import ./people { Person }
import ./proposal { Proposal, SignOff }
import ./rules { Rule, Rules }

// It has no table if it's the store's own number of sign-offs.
pub data Need { table_name: Text?, count: Int, needed: Int }

// Whether a sign-off from this person counts toward it.
pub fn Need.counts(self, person: Person, in_force: Rules) -> Bool {
  name = @table_name else return true
  in_force[name].identities().has(person.identity())
}

pub type Status =
  | blocked
  | waiting(unmet: List<Need>)  // The store's comes first, and then tables by name.
  | ready

pub spec fn is_met(rule: Rule, sign_offs: [SignOff]) -> Bool {
  sign_offs.count(given => rule.lists(given.stamp.by)) >= rule.needed
}

pub spec fn are_met(in_force: Rules, changes: Effects, sign_offs: [SignOff]) -> Bool {
  every target, _ in changes {
    if in_force.get(target.table_name) is some(rule) { is_met(rule, sign_offs) }
  }
}

pub fn status(parked: Proposal, quorum: Int, in_force: Rules) -> Status {
  claim (result is :blocked) == (parked.preview is :blocked(_))
  claim (result is :ready)
    == (parked.preview is :changes(shown)
      and parked.approvals().size >= quorum
      and are_met(in_force, shown, parked.approvals()))

  :changes(changes) = parked.preview else return :blocked
  sign_offs = parked.approvals()
  of_store: List<Need> = [Need { table_name: none, count: sign_offs.size, needed: quorum }]
  of_tables =
    protected_tables(changes, in_force).map(name => need_of(name, in_force[name], sign_offs))
  unmet = (of_store + of_tables).filter(need => need.count < need.needed)
  if unmet.is_empty() { :ready } else { :waiting(unmet) }
}

fn need_of(table_name: Str, rule: Rule, sign_offs: [SignOff]) -> Need {
  claim (result.count >= result.needed) == is_met(rule, sign_offs)

  listed = rule.identities()
  count = sign_offs.count(given => listed.has(given.stamp.by.identity()))
  Need { table_name, count, needed: rule.needed }
}

// Whether the preview has a line for this table's rule, or for one of its rows.
spec fn touches(changes: Effects, table_name: Str) -> Bool {
  any target, _ in changes { target.table_name == table_name }
}

// The protected tables that these changes touch, in order of name.
pub fn protected_tables(changes: Effects, in_force: Rules) -> List<Text> {
  claim every name in result { in_force.has(name) and touches(changes, name) }
  claim every target, _ in changes {
    result.has(target.table_name) == in_force.has(target.table_name)
  }

  var names = Set<Text>()
  for target, _ in changes {
    invariant every done, _ in changes {
      if in_force.has(done.table_name) and not _rest.has(done) { names.has(done.table_name) }
    }

    if in_force.has(target.table_name) { names.add(target.table_name) }
  }

  names.keys().sorted()
}
