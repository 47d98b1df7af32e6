// Compares the engine with a slow model that's written from the spec. The model has no parser, no
// marks and no stored differences: it works out every proposal again after every step.
import random
import ./conflicts
import ./effects { Change }
import ./engine { Engine }
import ./preview { Preview }
import ./proposal { Request }
import ./samples { clerk }
import ./database { Column }
import ./events
import ./script

type Small = Int where 0 <= it <= 2

// Each kind of script, on a table of (id, group, cost).
type Job =
  | add(id: Small, group: Small)
  | add_next(group: Small)
  | move(from: Small, to: Small)
  | price(id: Small, cost: Small)
  | drop(group: Small, cost: Small)
  | raise_within_budget(group: Small)
  | gather_cheaper_than(id: Small)

fn Job.source(self) -> Text {
  match self {
    :add(id, group) => "insert into t values ({id}, {group}, 1)"
    :add_next(group) =>
      "insert into t values ((select count(*) from t where group = {group}) + 2, {group}, 0)"
    :move(from, to) => "update t set group = {to} where group = {from}"
    :price(id, cost) => "update t set cost = {cost} where id = {id}"
    :drop(group, cost) => "delete from t where not (group <> {group} or cost < {cost})"
    :raise_within_budget(group) =>
      "update t set cost = cost + 1 where group = {group}; require (select sum(cost) from t) <= 5"
    :gather_cheaper_than(id) =>
      "update t set group = 0 where group > 0 and cost < (select cost from t where id = {id})"
  }
}

data Item { group: Int, cost: Int }
type Items = Map<Int, Item>

fn next_id(items: Items, group: Int) -> Int { items.count((_, item) => item.group == group) + 2 }

// Returns the table that the job would leave, or none if it would fail.
fn Job.result_on(self, items: Items) -> Items? {
  var after = copy items
  match self {
    :add(id, group) => if after.put(id, Item { group, cost: 1 }) is not none { return none }
    :add_next(group) => {
      id = next_id(items, group)
      if after.put(id, Item { group, cost: 0 }) is not none { return none }
    }
    :move(from, to) => for id, item in items {
      if item.group == from { after[id].group = to }
    }
    :price(id, cost) => if items.has(id) { after[id].cost = cost }
    :drop(group, cost) => after.retain((_, item) => item.group != group or item.cost < cost)
    :raise_within_budget(group) => {
      for id, item in items {
        if item.group == group { after[id].cost += 1 }
      }

      if after.values().sum(item => item.cost) > 5 { return none }
    }
    :gather_cheaper_than(other) => {
      limit = try items.get(other)
      for id, item in items {
        if item.group > 0 and item.cost < limit.cost { after[id].group = 0 }
      }
    }
  }

  after
}

// What an approver sees of each row.
type Seen = Map<Int, Text>

fn Job.seen_on(self, items: Items) -> Seen? {
  after = try @result_on(items)
  var seen: Seen = Map()
  for id, now in after {
    if not items.has(id) { seen[id] = "insert {now.group} {now.cost}" }
  }

  for id, was in items {
    now = after.get(id) else {
      seen[id] = "delete {was.group} {was.cost}"
      continue
    }

    if self is :move(from, _) and was.group == from { seen[id] = "" }
    if self is :price(priced, _) and id == priced { seen[id] = "" }
    if was.group != now.group { seen[id] = "1: {was.group} to {now.group}" }
    if was.cost != now.cost { seen[id] = "2: {was.cost} to {now.cost}" }
  }

  seen
}

type Name = ann | bob | cy | dee

// Ann is the author of every proposal.
data Parked { job: Job, revisions: List<Seen?>, signers: Set<Name> = Set() }

fn Parked.seen(self) -> Seen? { @revisions[@revisions.size - 1] }

// `nth` picks among the pending proposals.
type Step =
  | exec(Job)
  | propose(Job)
  | approve(nth: u8, Name, is_late: Bool)
  | commit(nth: u8)
  | withdraw(nth: u8)

type Pair { real: Engine, items: Items = Map(), parked: Map<Int, Parked> = Map(), last_id: Int = 0 }

fn Pair.new() -> Pair {
  var real = Engine.new(2)
  _ = real.record(real.create_table("t", ["id", "group", "cost"].map(name => Column {
    name,
    kind: :int,
  })))

  Pair { real }
}

fn Pair.pick(self, nth: u8) -> Int {
  if @parked.is_empty() { @last_id } else { @parked.key_at(Int(nth) % @parked.size) }
}

fn Pair.accepts<E>(edit self, decide: fn(Engine) -> events.Event fails E) -> Bool {
  event = decide(@real) catch _ { return false }
  _ = @real.record(event)
  true
}

fn Pair.take_step(edit self, step: Step) {
  match step {
    :exec(job) => {
      after = job.result_on(@items)
      expect @accepts(real => real.execute(job.source(), clerk("dee"))) == (after is not none)
      if after is some(items) { @items = items }
    }
    :propose(job) => {
      seen = job.seen_on(@items)
      request = Request { title: "A change", source: job.source(), author: clerk("Ann") }
      expect @accepts(real => real.propose(request)) == (seen is not none)
      if seen is none { return }
      @last_id += 1
      @parked[@last_id] = Parked { job, revisions: [seen] }
    }
    :approve(nth, name, is_late) => {
      id = @pick(nth)
      revision = (@parked.get(id) else return).revisions.size - if is_late { 1 } else { 0 }
      is_allowed = not is_late
        and name != :ann
        and @parked[id].seen() is not none
        and not @parked[id].signers.has(name)
      expect @accepts(real => real.approve(id, revision, clerk(name.name))) == is_allowed
      if is_allowed { @parked[id].signers.add(name) }
    }
    :commit(nth) => {
      id = @pick(nth)
      is_allowed = @parked.get(id) is some(parked) and parked.signers.size >= 2
      expect @accepts(real => real.commit(id, clerk("Ann"))) == is_allowed
      if not is_allowed { return }
      @items = @parked[id].job.result_on(@items) else panic("an approved job works")
      @parked.swap_remove(id)
    }
    :withdraw(nth) => {
      id = @pick(nth)
      expect @accepts(real => real.withdraw(id, clerk("Ann"))) == @parked.has(id)
      @parked.swap_remove(id)
    }
  }
}

// Failing for another reason is a new revision too. Only this job has more than one.
fn Job.wants_another_id(self, before: Items, after: Items) -> Bool {
  self is :add_next(group) and next_id(before, group) != next_id(after, group)
}

fn Pair.rerun_model(edit self, before: Items) {
  for id in @parked.keys() {
    seen = @parked[id].job.seen_on(@items)
    if seen == @parked[id].seen() and not @parked[id].job.wants_another_id(before, @items) {
      continue
    }

    @parked[id].revisions.push(seen)
    @parked[id].signers = Set()
  }
}

fn Pair.model_conflicts(self) -> List<(Int, Int)> {
  var found = List<(Int, Int)>()
  for first, spoiler in @parked {
    after = spoiler.job.result_on(@items) else continue
    for second, other in @parked {
      if first != second and other.seen() is not none and other.job.seen_on(after) != other.seen() {
        found.push((first, second))
      }
    }
  }

  found.sorted()
}

fn seen_in(shown: Preview) -> Seen? {
  :changes(changes) = shown else return none
  Map.of_pairs(changes.map((id, change) => (script.as_number(id.key), describe(change))))
}

fn describe(change: Change) -> Text {
  match change {
    :insert(row) => "insert {row[1].literal()} {row[2].literal()}"
    :delete(row) => "delete {row[1].literal()} {row[2].literal()}"
    :update(cells) => cells
      .map((column, cell) => "{column}: {cell.from.literal()} to {cell.to.literal()}")
      .join(", ")
  }
}

fn Pair.expect_agreement(self) {
  rows = @real.database.rows["t"].map((_, row) => row.map(cell => script.as_number(cell)))
  expect Map.of(rows, row => (row[0], Item { group: row[1], cost: row[2] })) == @items
  expect @real.pending.keys() == @parked.keys().sorted()
  expect conflicts.involving(@parked.keys(), @real).map(found => (found.spoiler, found.spoiled))
    == @model_conflicts()

  for id, parked in @parked {
    real = @real.pending[id]
    expect seen_in(real.preview) == parked.seen()
    expect (real.revision, real.approvals().size) == (parked.revisions.size, parked.signers.size)

    now: Seen = parked.seen() else Map()
    for index, earlier in parked.revisions {
      was: Seen = earlier else Map()
      difference = real.difference_since(index + 1) else panic("the revision exists")
      expect Set.of(difference.rows.map((row, _) => script.as_number(row.key)))
        == Set.of((was.keys() + now.keys()).filter(key => was.get(key) != now.get(key)))
    }
  }
}

fn check_history(steps: [Step]) {
  var pair = Pair.new()
  for step in steps {
    before = copy pair.items
    pair.take_step(step)
    pair.rerun_model(before)
    pair.expect_agreement()
  }
}

test "the engine agrees with the model" (steps: List<Step>) { check_history(steps) }

// Generated histories are short, and seldom gather two sign-offs before a commit.
test "the engine agrees with the model over long histories with many approvals" {
  var rng = random.new(each(0..40))
  check_history(List.filled_by(300, _ => random_step(edit rng)))
}

fn random_step(edit rng: random.Rng) -> Step {
  (a, b, nth) = (rng.below(3), rng.below(3), u8(rng.below(2)))
  jobs: List<Job> = [
    :add(a, b),
    :add_next(a),
    :move(a, b),
    :price(a, b),
    :drop(a, b),
    :raise_within_budget(a),
    :gather_cheaper_than(a),
  ]
  job = jobs[rng.below(jobs.size)]
  match rng.below(20) {
    0..=3 => :exec(job)
    4..=6 => :propose(job)
    7..=15 => :approve(nth, Name.all[rng.below(4)], rng.below(10) == 0)
    16..=18 => :commit(nth)
    else => :withdraw(nth)
  }
}
