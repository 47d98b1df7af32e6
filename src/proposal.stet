// A pending proposal: its latest preview, and who has signed which revision of it.
import bytes { Bytes }
import ./database { Database, Schema }
import ./events { Event }
import ./parser
import ./people { Person, Stamp }
import ./preview { Preview }
import ./revisions
import ./script { Script }

// Its `author` is whoever proposed it, even after a hand-over.
pub data Request { title: Text, source: Text, author: Stamp }

pub data SignOff { stamp: Stamp, revision: Int }
pub data HandOver { from: Person, to: Person, stamp: Stamp }

pub type Proposal {
  pub readonly request: Request,
  pub readonly preview: Preview,
  pub readonly revision: Int = 1,                      // goes up each time that the preview changes
  pub readonly sign_offs: Map<Text, SignOff> = Map(),  // each person's latest, by identity
  pub readonly hand_overs: List<HandOver> = [],        // oldest first
}
  claim @revision >= 1
  // Nobody counts twice, and whoever proposed it has no sign-off at all.
  claim every key, sign_off in @sign_offs {
    key == sign_off.stamp.by.identity() and key != @request.author.by.identity()
  }
  claim every _, sign_off in @sign_offs { sign_off.revision <= @revision }
  // A revision's number is never used for another preview, so a sign-off that has lapsed can't
  // come back.
  claim every method {
    @revision > old @revision or (@revision == old @revision and identical(@preview, old @preview))
  }
  // Its title, its script and who proposed it never change.
  claim every method { @request == old @request }

pub Proposal is Bytes { removed = ["history"] }
pub Proposal is Equal

pub fn Proposal.new(take request: Request, take preview: Preview) -> Proposal {
  claim result.request == request and identical(result.preview, preview)
  claim result.revision == 1 and result.sign_offs.is_empty() and result.hand_overs.is_empty()
  claim result.author() == request.author.by

  Proposal { request, preview }
}

// Someone who signed and was then handed the proposal keeps their sign-off, but it doesn't count
// while they're the author.
pub fn Proposal.counts(self, given: SignOff) -> Bool {
  given.revision == @revision and not @is_by(given.stamp.by)
}

// The sign-offs that count.
pub fn Proposal.approvals(self) -> List<SignOff> {
  claim every sign_off in result {
    sign_off.revision == @revision
      and sign_off.stamp.by.identity() != @request.author.by.identity()
      and sign_off.stamp.by.identity() != @author().identity()
  }

  // It has every sign-off that anyone else gave for this revision, and no other, and nobody's
  // twice.
  claim every _, given in @sign_offs {
    result.has(given) == (given.revision == @revision and not @is_by(given.stamp.by))
  }

  claim every sign_off in result { @sign_offs.get(sign_off.stamp.by.identity()) == sign_off }
  claim result.size == @sign_offs.values()
    .count(given => given.revision == @revision and not @is_by(given.stamp.by))
  claim every later in 0..result.size {
    every earlier in 0..later {
      result[earlier].stamp.by.identity() != result[later].stamp.by.identity()
    }
  }

  @sign_offs.values().filter(given => @counts(given))
}

pub fn Proposal.author(self) -> read Person {
  if @hand_overs.last() is some(latest) { latest.to } else { @request.author.by }
}

pub fn Proposal.is_by(self, person: Person) -> Bool { person.identity() == @author().identity() }

pub fn Proposal.was_proposed_by(self, person: Person) -> Bool {
  person.identity() == @request.author.by.identity()
}

// Whether it's this person's own, so that they can't sign it. It stays so for whoever proposed it,
// or they could hand it to anyone and then approve their own script.
pub fn Proposal.is_own(self, person: Person) -> Bool { @is_by(person) or @was_proposed_by(person) }

// Whether this is `earlier` with one more hand-over, and with nothing else changed.
pub spec fn Proposal.adds_hand_over(self, earlier: Proposal, transfer: HandOver) -> Bool {
  identical(self, Proposal { ..earlier, hand_overs: earlier.hand_overs + [transfer] })
}

pub fn Proposal.hand_over(edit self, transfer: HandOver) {
  claim @adds_hand_over(old self, transfer) and @author() == transfer.to

  // It never makes anyone else's sign-off stop counting.
  claim every given in (old self).approvals() {
    @approvals().has(given) == (given.stamp.by.identity() != transfer.to.identity())
  }

  @hand_overs.push(transfer)
}

pub fn Proposal.last_signed_by(self, person: Person) -> Int? {
  @sign_offs.get(person.identity())?.revision
}

// Whether this person has signed the current revision.
pub spec fn Proposal.is_signed_by(self, person: Person) -> Bool {
  @sign_offs.get(person.identity()) is some(given) and given.revision == @revision
}

// Whether no sign-off counts, and none would if the proposal were handed over.
pub spec fn Proposal.is_unsigned(self) -> Bool {
  @approvals().is_empty() and every _, given in @sign_offs { given.revision < @revision }
}

// Whether this is `earlier` with one sign-off for its revision, and with nothing else changed.
pub spec fn Proposal.adds_sign_off(self, earlier: Proposal, stamp: Stamp) -> Bool {
  @sign_offs.get(stamp.by.identity()) == SignOff { stamp, revision: earlier.revision }
    and (every key: Text {
      key == stamp.by.identity() or @sign_offs.get(key) == earlier.sign_offs.get(key)
    })
    and identical(
      (@request, @preview, @hand_overs),
      (earlier.request, earlier.preview, earlier.hand_overs),
    )
}

pub fn Proposal.sign(edit self, stamp: Stamp) {
  require not @was_proposed_by(stamp.by)
  claim @adds_sign_off(old self, stamp)

  // Signing counts once, however often it's done, and not at all for the author.
  claim @approvals().size
    == (old self).approvals().size
      + if (old self).is_signed_by(stamp.by) or @is_by(stamp.by) { 0 } else { 1 }

  @sign_offs[stamp.by.identity()] = SignOff { stamp, revision: @revision }
}

pub fn Proposal.steps(self, schema: Schema) -> Script {
  claim parser.parse_pending(@request.source, schema) returns parsed and identical(result, parsed)

  parser.parse_pending(@request.source, schema) catch _ { panic("it parsed when it was proposed") }
}

pub fn Proposal.rerun(self, snapshot: Database) -> Preview {
  claim result.is_true_of(@steps(snapshot.schema), snapshot)

  preview.run(@steps(snapshot.schema), snapshot)
}

// Whether this is what a rerun with that outcome should make of `earlier`. It's untouched if the
// preview is the same. Otherwise it's a later revision, for which no sign-off counts.
pub spec fn Proposal.is_revision_of(self, earlier: Proposal, outcome: Preview) -> Bool {
  if outcome == earlier.preview { return identical(self, earlier) }
  outcome == @preview
    and @request == earlier.request
    and identical(@hand_overs, earlier.hand_overs)
    and @revision > earlier.revision
    and @is_unsigned()
}

// Takes in what a rerun found.
pub fn Proposal.revise(edit self, finding: Event) {
  claim every rerun: Preview {
    if finding is :patched(_, patch) and patch.is_between(old @preview, rerun) { rerun == @preview }
  }

  claim if finding is :patched(_, _) { @revision == old @revision + 1 and @is_unsigned() }
  claim if finding is :revised(_, rerun) {
    if rerun == old @preview {
      identical(self, old self)
    } else {
      rerun == @preview and @is_unsigned()
    }
  }

  revisions.advance(edit @revision, edit @preview, finding)
}
