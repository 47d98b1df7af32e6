// Chooses a revision of a pending proposal, and compares it with the current one. The engine only
// keeps the latest, so an earlier one is worked out from the events that made it.
import ./arguments { Baseline }
import ./differences { Difference }
import ./engine { Engine, Refusal }
import ./events { Event }
import ./names
import ./people
import ./preview { Preview }
import ./revision_index
import ./revisions
import ./store { Reader, StoreError }

pub data Diff { since: Int, difference: Difference }
pub data Revision { number: Int = 0, preview: Preview = :changes(Map()) }

pub fn compare(id: Int, baseline: Baseline, reader: Reader) -> Diff {
  // It's refused just if no revision can be chosen. Otherwise, only reading the files can fail.
  claim (fails Refusal or fails names.Flaw)
    == not (chosen_revision(id, baseline, reader.state) returns _)

  // It compares what the chosen revision showed with what's shown now.
  claim if succeeds {
    chosen_revision(id, baseline, reader.state) returns chosen and result.since == chosen
  }

  claim if succeeds and reader.state.pending.get(id) is some(parked) {
    if result.since == parked.revision {
      result.difference.is_between(parked.preview, parked.preview)
    } else {
      any read_revision(of, _, _) returned earlier {
        of == id
          and earlier.number == result.since
          and result.difference.is_between(earlier.preview, parked.preview)
      }
    }
  }

  since = chosen_revision(id, baseline, reader.state)
  parked = reader.state.pending[id]
  difference = if since == parked.revision {
    differences.between(parked.preview, parked.preview)
  } else {
    differences.between(read_revision(id, since, reader).preview, parked.preview)
  }

  Diff { since, difference }
}

fn chosen_revision(id: Int, baseline: Baseline, state: Engine) -> Int {
  claim if succeeds {
    state.pending.get(id) is some(parked) and 1 <= result <= parked.revision
  }

  // `--since` accepts exactly the revisions from 1 to the current one.
  claim if baseline.since is some(asked) and state.pending.get(id) is some(parked) {
    if 1 <= asked <= parked.revision { succeeds and result == asked } else { fails }
  }

  // `--for` chooses the revision of that person's latest sign-off.
  claim if baseline.approver is some(name) and succeeds {
    state.pending[id].sign_offs.get(people.named(name).identity())?.revision == result
  }

  // With neither, it's the previous revision, if there is one.
  claim if baseline is Baseline { approver: none, since: none }
      and state.pending.get(id) is some(parked) {
    succeeds and (parked.revision == 1 or result == parked.revision - 1)
  }

  approver = baseline.approver.map(name => names.admit(name, :signer_of(id), state))
  parked = state.find(id)
  since = if approver is some(person) {
    parked.last_signed_by(person) else fail Refusal.never_signed
  } else {
    baseline.since else max(parked.revision - 1, 1)
  }

  if not (1 <= since <= parked.revision) { fail Refusal.no_such_revision }
  since
}

fn read_revision(id: Int, number: Int, reader: Reader) -> Revision {
  route = revision_index.route_to(number, reader.index[id])

  // The route's first event replaces the whole preview, and counts on from the revision before it.
  var found = Revision { number: route.first_revision - 1 }
  for stretch in route.stretches {
    reader.each_event_in(stretch, event => if found.number < number { found.follow(id, event) })
    if found.number == number { return found }
  }

  fail StoreError.damaged("checkpoint")
}

// Whether this is the revision that the engine shows of that proposal, if it's pending.
spec fn Revision.is_shown_by(self, state: Engine, id: Int) -> Bool {
  if state.pending.get(id) is some(parked) {
    @number == parked.revision and identical(@preview, parked.preview)
  }
}

pub fn Revision.follow(edit self, id: Int, event: Event) {
  // It keeps in step with the engine, so it passes through just the previews that were shown.
  claim every state: Engine {
    if (old self).is_shown_by(state, id) and state.after_applying(event) returns some(next) {
      @is_shown_by(next, id)
    }
  }

  // It needn't be given other proposals' events, or any from before a fresh start.
  claim revisions.revised_by(event) == id or identical(self, old self)
  claim every state: Engine {
    if revisions.revised_by(event) == id
        and revisions.is_fresh_start(event)
        and state.after_applying(event) returns some(next) {
      next.pending.get(id) is some(parked) and identical(@preview, parked.preview)
    }
  }

  if revisions.revised_by(event) != id { return }
  if event is :proposed(_, _, changes) {
    self = Revision { number: 1, preview: :changes(changes) }
  } else {
    revisions.advance(edit @number, edit @preview, event)
  }
}
