// Lemmas for the claims on Engine.record.
part of engine

proof fn replays_first(start: Engine, first: Event, rest: [Event]) {
  claim if start.after_applying(first) is some(next) {
    identical(start.after_replaying([first] + rest), next.after_replaying(rest))
  }

  if not rest.is_empty() { replays_first(start, first, rest[..rest.size - 1]) }
}

proof fn stays_up_to_date(parked: Proposal, before: Database, after: Database) {
  require identical(before.schema, after.schema)
  claim if parked.rerun(before) returns was
      and parked.rerun(after) returns now
      and was == parked.preview
      and preview.is_the_same(parked.steps(after.schema), before, after) {
    now == was and now == parked.preview
  }

  preview.equal_previews_are_alike(parked.preview)
}
