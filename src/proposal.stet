// A pending proposal: its latest preview, and who has signed which revision of it.
import bytes { Bytes }
import ./database { Database, Schema }
import ./differences { Difference }
import ./parser
import ./people { Person, Stamp }
import ./preview { Preview }
import ./script { Script }

pub data Request { title: Text, source: Text, author: Stamp }
pub data SignOff { stamp: Stamp, revision: Int }

pub type Proposal {
  pub readonly request: Request,
  pub readonly preview: Preview,
  pub readonly revision: Int = 1,                      // goes up each time that the preview changes
  pub readonly sign_offs: Map<Text, SignOff> = Map(),  // each person's latest, by their key
  history: List<Difference> = [],                      // from each revision to the next
}
  claim @revision == @history.size + 1
  // Nobody counts twice, and the author doesn't count at all.
  claim every key, sign_off in @sign_offs {
    key == sign_off.stamp.by.key and key != @request.author.by.key
  }
  claim every _, sign_off in @sign_offs { sign_off.revision <= @revision }
  // A revision's number is never used for another preview, so a sign-off that has lapsed can't
  // come back.
  claim every method {
    @revision > old @revision or (@revision == old @revision and identical(@preview, old @preview))
  }

pub Proposal is Bytes
pub Proposal is Equal

pub fn Proposal.new(take request: Request, take preview: Preview) -> Proposal {
  Proposal { request, preview }
}

// The sign-offs that count.
pub fn Proposal.approvals(self) -> List<SignOff> {
  claim every sign_off in result {
    sign_off.revision == @revision and sign_off.stamp.by.key != @request.author.by.key
  }

  @sign_offs.values().filter(sign_off => sign_off.revision == @revision)
}

pub fn Proposal.is_by(self, person: Person) -> Bool { person.key == @request.author.by.key }

pub fn Proposal.last_signed_by(self, person: Person) -> Int? {
  @sign_offs.get(person.key)?.revision
}

pub fn Proposal.sign(edit self, stamp: Stamp) {
  require not @is_by(stamp.by)

  @sign_offs[stamp.by.key] = SignOff { stamp, revision: @revision }
}

pub fn Proposal.steps(self, schema: Schema) -> Script {
  parser.parse(@request.source, schema) catch _ { panic("it parsed when it was proposed") }
}

pub fn Proposal.rerun(self, snapshot: Database) -> Preview {
  preview.run(@steps(snapshot.schema), snapshot)
}

// Takes in the result of a rerun.
pub fn Proposal.revise(edit self, rerun: Preview) {
  claim if rerun == old @preview {
    identical(self, old self)
  } else {
    identical(@preview, rerun) and @approvals().is_empty()
  }

  if rerun == @preview { return }
  @history.push(differences.between(@preview, rerun))
  @preview = rerun
  @revision += 1
}

// Returns none if there's no such revision.
pub fn Proposal.difference_since(self, revision: Int) -> Difference? {
  if not (1 <= revision <= @revision) { return none }
  var earlier = copy @preview
  for difference in reverse @history[revision - 1..] { earlier = difference.undo(earlier) }
  differences.between(earlier, @preview)
}
