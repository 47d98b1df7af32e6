// Lemmas for the claims about a proposal's earlier revisions.
part of proposal

proof fn leads_further(
  path: [Difference],
  from: Preview,
  to: Preview,
  step: Difference,
  end: Preview,
) {
  require step.is_between(to, end)
  claim if leads(path, from, to) { leads(path + [step], from, end) }

  if not path.is_empty() {
    prove every next: Preview {
      if leads(path[1..], next, to) { leads((path + [step])[1..], next, end) }
    } by {
      leads_further(path[1..], next, to, step, end)
    }
  }
}
