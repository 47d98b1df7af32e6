// The state of a store, and the rules for changing it. A rule returns an event or refuses, and
// changes nothing itself.
part proofs/recording

import bytes { Bytes }
import ./database { Column, Database }
import ./effects { Effects, RowId }
import ./events { Approval, Commit, Event }
import ./marking { Footprint }
import ./needs { Need, Status }
import ./parser
import ./patches
import ./people { Person, Stamp }
import ./preview { Failure, Preview }
import ./proposal { HandOver, Proposal, Request }
import ./rules { Rule }
import ./script { Script }

pub type Quorum = Int where it >= 1
pub type Ending = committed(number: Int) | withdrawn

pub type Refusal =
  | invalid_name(Text)
  | no_such_table(Text)
  | table_exists(Text)
  | repeated_column(Text)
  | script_fails(Failure)
  | protected(table_name: Text)
  | no_such_proposal
  | no_such_revision
  | never_signed
  | closed(Ending)
  | own_proposal
  | not_the_author
  | already_theirs
  | other_revision(current: Int)
  | already_signed
  | too_few_sign_offs(unmet: List<Need>)
  | effects_differ

pub type Engine {
  pub readonly quorum: Quorum,  // how many sign-offs a proposal needs
  pub readonly database: Database,
  pub readonly commit_count: Int = 0,
  pub readonly pending: Map<Int, Proposal> = Map(),  // oldest first
  endings: Map<Int, Ending> = Map(),
}
  // A proposal's number is never used again, and one that has ended is never pending.
  claim every id, _ in @pending { id <= @pending.size + @endings.size and not @endings.has(id) }
  claim every id, _ in @endings { id <= @pending.size + @endings.size }
  claim every method {
    every id, ending in old @endings { @endings.get(id) == ending }
  }
  claim every method { @quorum == old @quorum }

pub Engine is Bytes
pub Engine is Equal

pub fn Engine.new(quorum: Quorum) -> Engine { Engine { quorum, database: Database.new() } }

pub fn Engine.create_table(self, name: Str, columns: [Column]) -> Event {
  require not columns.is_empty()

  if not parser.is_name(name) { fail Refusal.invalid_name(name) }
  if @database.schema.has(name) { fail Refusal.table_exists(name) }
  var seen = Set<Text>()
  for column in columns {
    if not parser.is_name(column.name) { fail Refusal.invalid_name(column.name) }
    if not seen.add(column.name) { fail Refusal.repeated_column(column.name) }
  }

  :table_created(name, columns)
}

// Commits a script directly, as work that needs no approval.
pub fn Engine.execute(self, source: Str, stamp: Stamp) -> Event {
  // It commits whenever its script works and touches no protected table, whatever is pending, and
  // closes no proposal.
  claim succeeds == (works_on(source, @database) and not touches_protected(source, @database))
  claim if succeeds { @is_permitted(result) }
  claim if succeeds {
    result is :committed(commit)
      and commit.number == @commit_count + 1
      and commit.stamp == stamp
      and commit.origin == :direct(source)
      and has_effects(source, @database, commit.changes)
  }

  changes = @effects_of(source)
  if needs.protected_tables(changes, @database.rules).first() is some(name) {
    fail Refusal.protected(name)
  }

  :committed(Commit { number: @commit_count + 1, stamp, origin: :direct(source), changes })
}

pub fn Engine.propose(self, request: Request) -> Event {
  claim succeeds == works_on(request.source, @database)
  claim if succeeds {
    result is :proposed(id, asked, changes)
      and not (@pending.has(id) or @endings.has(id))
      and asked == request
      and has_effects(request.source, @database, changes)
  }

  :proposed(@next_id(), request, @effects_of(request.source))
}

fn Engine.next_id(self) -> Int { @pending.size + @endings.size + 1 }

// The approver names the revision that they saw, since another may have replaced it as they read.
pub fn Engine.approve(self, id: Int, revision: Int, stamp: Stamp) -> Event {
  claim if succeeds {
    result == :signed(id, stamp)
      and @pending.get(id) is some(signed)
      and signed.revision == revision
      and signed.request.author.by.identity() != stamp.by.identity()
      and signed.author().identity() != stamp.by.identity()
  }

  // Any colleague can sign the current revision, once, unless it's blocked.
  claim succeeds
    == (@pending.get(id) is some(signed)
      and signed.revision == revision
      and signed.preview is :changes(_)
      and signed.request.author.by.identity() != stamp.by.identity()
      and signed.author().identity() != stamp.by.identity()
      and not signed.is_signed_by(stamp.by))

  parked = @find(id)
  if parked.is_own(stamp.by) { fail Refusal.own_proposal }
  if revision != parked.revision { fail Refusal.other_revision(parked.revision) }
  if parked.preview is :blocked(failure) { fail Refusal.script_fails(failure) }
  if parked.last_signed_by(stamp.by) == revision { fail Refusal.already_signed }
  :signed(id, stamp)
}

pub fn Engine.status(self, id: Int) -> Status {
  // It goes by this store's number of sign-offs, and by the rules that are in force now.
  claim (result is :ready)
    == (@pending.get(id) is some(parked)
      and parked.preview is :changes(shown)
      and parked.approvals().size >= @quorum
      and needs.are_met(@database.rules, shown, parked.approvals()))

  needs.status(@pending[id], @quorum, @database.rules)
}

// Whether this person could sign the proposal now, and that would count toward an unmet need.
pub fn Engine.is_waiting_for(self, id: Int, person: Person) -> Bool {
  parked = @pending[id]
  not parked.is_own(person)
    and parked.last_signed_by(person) != parked.revision
    and @status(id) is :waiting(unmet)
    and unmet.any(need => need.counts(person, @database.rules))
}

pub fn Engine.commit(self, id: Int, stamp: Stamp) -> Event {
  // What's committed is what was previewed, and enough people signed that very revision.
  claim if succeeds {
    result is :committed(commit)
      and @pending.get(id) is some(signed)
      and signed.preview is :changes(previewed)
      and commit.changes == previewed
      and signed.sign_offs.values().count(given => given.revision == signed.revision) >= @quorum
  }

  // However it was handed around, neither its author nor whoever proposed it is one of them.
  claim if succeeds {
    @pending.get(id) is some(signed)
      and signed.sign_offs.values().count(given => {
        given.revision == signed.revision
          and given.stamp.by.identity() != signed.author().identity()
          and given.stamp.by.identity() != signed.request.author.by.identity()
      }) >= @quorum
  }

  // Enough of them are on the list of each protected table that it touches.
  claim if succeeds { @is_permitted(result) }

  // The commit names this proposal, which closes it, and has the sign-offs that counted, for the
  // log.
  claim if succeeds {
    result is :committed(commit)
      and commit.number == @commit_count + 1
      and commit.stamp == stamp
      and @pending.get(id) is some(signed)
      and commit.origin is :approved(named)
      and named.id == id
      and named.request == signed.request
      and named.revision == signed.revision
      and named.sign_offs == signed.approvals()
  }

  // It never overwrites or deletes a value or a rule that the approvers weren't shown.
  claim if succeeds and result is :committed(commit) {
    every target, change in commit.changes {
      if target.row_id() is some(row) {
        change.starts_from(@database.row(row))
      } else {
        change is :rule(made) and made.from == @database.rules.get(target.table_name)
      }
    }
  }

  // All that decides it is whether the proposal is ready, and a rerun gives the same preview.
  claim if @pending.get(id) is some(signed) {
    succeeds == (@status(id) is :ready and signed.rerun(@database) == signed.preview)
  }

  parked = @find(id)

  // The preview should be up to date already. Running the script again means that a commit doesn't
  // depend on that.
  changes = unless_blocked(parked.rerun(@database))
  if not (parked.preview is :changes(seen) and changes == seen) { fail Refusal.effects_differ }

  if @status(id) is :waiting(unmet) { fail Refusal.too_few_sign_offs(unmet) }
  sign_offs = parked.approvals()
  approval = Approval { id, request: parked.request, revision: parked.revision, sign_offs }
  :committed(Commit { number: @commit_count + 1, stamp, origin: :approved(approval), changes })
}

pub fn Engine.withdraw(self, id: Int, stamp: Stamp) -> Event {
  claim succeeds
    == (@pending.get(id) is some(parked) and parked.author().identity() == stamp.by.identity())
  claim if succeeds { result == :withdrawn(id, stamp) }

  if not @find(id).is_by(stamp.by) { fail Refusal.not_the_author }
  :withdrawn(id, stamp)
}

// Anyone may do this, since the author may be gone.
pub fn Engine.hand_over(self, id: Int, to: Person, stamp: Stamp) -> Event {
  claim succeeds
    == (@pending.get(id) is some(parked) and parked.author().identity() != to.identity())
  claim if succeeds {
    result == :handed_over(id, HandOver { from: @pending[id].author(), to, stamp })
  }

  parked = @find(id)
  if parked.is_by(to) { fail Refusal.already_theirs }
  :handed_over(id, HandOver { from: parked.author(), to, stamp })
}

pub fn Engine.find(self, id: Int) -> read Proposal {
  if @pending.get(id) is some(parked) { return parked }
  if @endings.get(id) is some(ending) { fail Refusal.closed(ending) }
  fail Refusal.no_such_proposal
}

spec fn works_on(source: Str, snapshot: Database) -> Bool {
  steps = parser.parse(source, snapshot.schema) catch _ { return false }
  preview.run(steps, snapshot) is :changes(_)
}

spec fn touches_protected(source: Str, snapshot: Database) -> Bool {
  steps = parser.parse(source, snapshot.schema) catch _ { return false }
  preview.run(steps, snapshot) is :changes(changes)
    and any target, _ in changes { snapshot.rules.has(target.table_name) }
}

spec fn has_effects(source: Str, snapshot: Database, changes: Effects) -> Bool {
  steps = parser.parse(source, snapshot.schema) catch _ { return false }
  preview.run(steps, snapshot) == :changes(changes)
}

fn Engine.effects_of(self, source: Str) -> Effects {
  unless_blocked(preview.run(parser.parse(source, @database.schema), @database))
}

fn unless_blocked(take outcome: Preview) -> Effects {
  match take outcome {
    :changes(changes) => changes
    :blocked(failure) => fail Refusal.script_fails(failure)
  }
}

// The pending proposals that have to be rerun if these changes are committed.
fn Engine.marked_by(self, changes: Effects) -> List<Int> {
  claim every after: Database {
    every id, parked in @pending {
      if after.differs_by(changes, @database) and not result.has(id) {
        preview.is_the_same(parked.steps(@database.schema), @database, after)
      }
    }
  }

  footprint = Footprint.new(changes, @database)
  marked = @pending.keys().filter(id => footprint.may_affect(@pending[id].steps(@database.schema)))
  prove every after: Database {
    every steps: Script {
      if after.differs_by(changes, @database)
          and steps.all(step => footprint.is_clear_of(step.action)) {
        preview.is_the_same(steps, @database, after)
      }
    }
  } by {
    marking.unmarked_is_unaffected(footprint, steps, changes, @database, after)
  }

  marked
}

spec fn Engine.keeps_all_but(self, id: Int, earlier: Engine) -> Bool {
  every other: Int {
    other == id or identical(@pending.get(other), earlier.pending.get(other))
  }
}

// Whether the event commits just what a pending proposal shows, and enough people on the rule's
// list have signed that revision. Proposal's claims say that they differ, and aren't its author.
spec fn Engine.is_signed_for(self, event: Event, rule: Rule) -> Bool {
  event is :committed(commit)
    and commit.origin is :approved(named)
    and @pending.get(named.id) is some(signed)
    and signed.preview is :changes(previewed)
    and commit.changes == previewed
    and needs.is_met(rule, signed.approvals())
}

pub spec fn Engine.is_permitted(self, event: Event) -> Bool {
  :committed(commit) = event else return true
  every target, _ in commit.changes {
    if @database.rules.get(target.table_name) is some(rule) { @is_signed_for(event, rule) }
  }
}

// It's none if an event would panic.
spec fn Engine.after_replaying(self, saved: [Event]) -> Engine? {
  final = saved.last() else return self
  (try @after_replaying(saved[..saved.size - 1])).after_applying(final)
}

// Only claims use this. To them, it's none if the event would panic.
pub fn Engine.after_applying(self, event: Event) -> Engine? {
  var next = copy self
  next.apply(event)
  next
}

// Applies a new event, and brings the previews up to date. Returns all that happened, which has to
// be saved as one change: a preview that lagged could miss effects that change and change back.
pub fn Engine.record(edit self, event: Event) -> List<Event> {
  // A commit makes its changes and no others, and closes no proposal but its own.
  claim if event is :committed(commit) { @database.differs_by(commit.changes, old @database) }
  claim if event is :committed(commit) {
    every id, _ in old @pending {
      @pending.has(id) != (commit.origin is :approved(approval) and approval.id == id)
    }
  }

  claim if event is :committed(commit) {
    @commit_count == commit.number
      and if commit.origin is :approved(approval) {
        @endings.get(approval.id) == :committed(commit.number)
      }
  }

  // A protected table's rows and rule stay as they are, unless its own approvers have agreed.
  // main.stet claims that every event that's recorded is permitted.
  claim every name, rule in old @database.rules {
    if (old self).is_permitted(event) and not (old self).is_signed_for(event, rule) {
      @database.rules.get(name) == rule and every id: RowId {
        if id.table_name == name { @database.row(id) == (old @database).row(id) }
      }
    }
  }

  // Nothing else that's done with a proposal touches the tables.
  claim event is :committed(_) | :table_created(_, _) or identical(@database, old @database)

  // Proposing, signing, withdrawing and handing over do just that, and leave the other proposals
  // alone.
  claim if event is :proposed(id, request, changes) {
    not (old @pending).has(id)
      and identical(@pending.get(id), Proposal.new(request, :changes(changes)))
      and @keeps_all_but(id, old self)
  }

  claim if event is :signed(id, stamp) {
    (old @pending).get(id) is some(was)
      and @pending.get(id) is some(now)
      and (if was.was_proposed_by(stamp.by) {
        identical(now, was)
      } else {
        now.adds_sign_off(was, stamp)
      })
      and @keeps_all_but(id, old self)
  }

  claim if event is :withdrawn(id, _) {
    not @pending.has(id) and @endings.get(id) == :withdrawn and @keeps_all_but(id, old self)
  }

  claim if event is :handed_over(id, transfer) {
    (old @pending).get(id) is some(was)
      and @pending.get(id) is some(now)
      and now.adds_hand_over(was, transfer)
      and now.author() == transfer.to
      and @keeps_all_but(id, old self)
  }

  claim if event is :table_created(_, _) {
    identical((@pending, @database.rules), old (@pending, @database.rules))
      and every id: RowId { @database.row(id) == (old @database).row(id) }
  }

  // A commit leaves a proposal and its sign-offs alone if its script still gives the same preview.
  claim if event is :committed(_) {
    every id, now in @pending {
      (old @pending).get(id) is some(was)
        and (identical(now, was) or (was.rerun(@database) != was.preview and now.is_unsigned()))
    }
  }

  // Whatever its reruns find, it changes no proposal's author.
  claim if event is :committed(_) {
    every id, now in @pending {
      (old @pending).get(id) is some(was) and now.author() == was.author()
    }
  }

  // No rerun is missed. Whether or not it was marked, each proposal that was up to date ends up as
  // a rerun would leave it: if its effects changed, it has the new ones, and no sign-off counts.
  claim if event is :committed(_) {
    every id, now in @pending {
      if (old @pending).get(id) is some(was)
          and was.rerun(old @database) returns before
          and was.rerun(@database) returns after
          and before == was.preview {
        now.is_revision_of(was, after)
      }
    }
  }

  // What it returns is enough: replaying that from the journal gives this very engine.
  claim identical(result.first(), event)
  claim identical((old self).after_replaying(result), self)

  marked: List<Int> = if event is :committed(commit) { @marked_by(commit.changes) } else { [] }
  @apply(event)
  prove identical((old self).after_applying(event), self)
  prove if event is :committed(_) {
    every id, now in @pending { identical((old @pending).get(id), now) }
  }

  // An unmarked script has the same preview after the commit, so a rerun would leave it alone.
  prove if event is :committed(_) {
    identical(@database.schema, old @database.schema) and every id, was in old @pending {
      marked.has(id) or preview.is_the_same(was.steps(@database.schema), old @database, @database)
    }
  }

  prove every id, was in old @pending {
    if event is :committed(_)
        and not marked.has(id)
        and was.rerun(old @database) returns before
        and was.rerun(@database) returns after
        and before == was.preview {
      after == was.preview
    }
  } by {
    stays_up_to_date(was, old @database, @database)
  }

  var happened: List<Event> = [event]
  findings = @rerun_all(marked)
  proof replays_first(old self, event, findings)
  happened.append(findings)

  happened
}

// Returns what each rerun found.
fn Engine.rerun_all(edit self, ids: [Int]) -> List<Event> {
  claim identical((@database, @commit_count, @endings), old (@database, @commit_count, @endings))
  claim if ids.is_empty() { identical(self, old self) }
  claim every id: Int { @pending.has(id) == (old @pending).has(id) }
  claim every id, now in @pending {
    (old @pending).get(id) is some(was)
      and if ids.has(id) {
        now.is_revision_of(was, was.rerun(@database))
      } else {
        identical(now, was)
      }
  }

  claim identical((old self).after_replaying(result), self)

  var findings = List<Event>()
  for at, id in ids {
    invariant identical((old self).after_replaying(findings), self)

    invariant identical(
      (@database, @commit_count, @endings),
      old (@database, @commit_count, @endings),
    )
    invariant every other: Int { @pending.has(other) == (old @pending).has(other) }
    invariant every other, now in @pending {
      (old @pending).get(other) is some(was)
        and if ids[..at].has(other) {
          now.is_revision_of(was, was.rerun(@database))
        } else {
          identical(now, was)
        }
    }

    // The one that was just committed is no longer pending.
    if @pending.has(id) { findings.push(@rerun(id)) }
  }

  findings
}

fn Engine.rerun(edit self, id: Int) -> Event {
  claim identical((@database, @commit_count, @endings), old (@database, @commit_count, @endings))
  claim @keeps_all_but(id, old self)
  claim (old @pending).get(id) is some(was)
    and @pending.get(id) is some(now)
    and now.is_revision_of(was, was.rerun(@database))

  claim identical((old self).after_applying(result), self)

  // What's saved of a rerun has no row whose change is the same as before.
  claim result is :confirmed(_)
    or (result is :patched(_, patch)
      and (old @pending).get(id) is some(was)
      and patch.is_between(was.preview, was.rerun(@database)))

  parked = @pending[id]
  outcome = parked.rerun(@database)
  finding: Event = if outcome == parked.preview {
    :confirmed(id)
  } else {
    :patched(id, patches.between(parked.preview, outcome))
  }

  @apply(finding)
  finding
}

// Every change goes through here, whether it's new or is being replayed from the journal.
pub fn Engine.apply(edit self, event: Event) {
  // Nothing that's done with a proposal touches the tables, short of committing it.
  claim event is :committed(_) | :table_created(_, _) or identical(@database, old @database)

  // A commit makes its changes and no others, and closes no proposal but its own.
  claim if event is :committed(commit) {
    every id: RowId {
      @database.row(id)
        == if commit.changes.has(id.target()) {
          commit.changes[id.target()].applied_to((old @database).row(id))
        } else {
          (old @database).row(id)
        }
    }
  }

  claim if event is :committed(commit) {
    every id, _ in old @pending {
      @pending.has(id) != (commit.origin is :approved(approval) and approval.id == id)
    }
  }

  claim if event is :committed(commit) {
    @commit_count == commit.number
      and if commit.origin is :approved(approval) {
        @endings.get(approval.id) == :committed(commit.number)
      }
  }

  claim if event is :committed(commit) {
    @database.differs_by(commit.changes, old @database)
      and identical(@database.schema, old @database.schema)
  }

  match event {
    :table_created(name, columns) => @database.add_table(name, columns)
    :committed(commit) => {
      @database.apply(commit.changes)
      @commit_count = commit.number
      if commit.origin is :approved(approval) { @close(approval.id, :committed(commit.number)) }
    }
    :proposed(id, request, changes) => @open(id, Proposal.new(request, :changes(changes)))
    // A version that told names apart differently may have saved an author's own sign-off. The
    // proposer's is dropped. A later author's is kept, since it counts once they've handed it on.
    :signed(id, stamp) => if not @pending[id].was_proposed_by(stamp.by) { @pending[id].sign(stamp) }
    :withdrawn(id, _) => @close(id, :withdrawn)
    :handed_over(id, transfer) => @pending[id].hand_over(transfer)
    :confirmed(_) => {}
    :patched(id, _) | :revised(id, _) => @pending[id].revise(event)
  }
}

fn Engine.open(edit self, id: Int, take parked: Proposal) {
  require id == @next_id()

  @pending[id] = parked
}

fn Engine.close(edit self, id: Int, ending: Ending) {
  require @pending.has(id)
  claim not @pending.has(id) and @keeps_all_but(id, old self)

  @pending.retain((other, _) => other != id)
  @endings[id] = ending
}
