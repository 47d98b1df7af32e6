// Compares the engine with a slow model that's written from the spec. The model has no parser, no
// marks and no stored differences: it works out every proposal again after every step.
import bytes
import random
import ./conflicts
import ./diff { Revision }
import ./differences { RowDifference }
import ./effects { Change, Effects, RowId, Target }
import ./engine { Engine, Quorum }
import ./events { Event }
import ./plain { Contents, Rows }
import ./preview { Failure, Preview }
import ./proposal { Proposal, Request }
import ./report
import ./samples { clerk }
import ./sketches { Filter, Formula, Sketch }

type Small = Int where 0 <= it <= 2

// Eight kinds of script that often collide in one table, and any other script.
type Job =
  | add(id: Small, group: Small)
  | add_next(group: Small)
  | move(from: Small, to: Small)
  | price(id: Small, cost: Small)
  | drop(group: Small, cost: Small)
  | raise_within_budget(group: Small)
  | gather_cheaper_than(id: Small)
  | set_rule(seed: u32)
  | fill(seed: u32)
  | drawn(seed: u32)

const id_column: Size = 0
const group_column: Size = 1
const cost_column: Size = 2

fn number(value: Int) -> Formula { :literal(:int(value)) }

fn cell_is(column: Size, symbol: Str, value: Int) -> Filter {
  :compare(:column(column), symbol, number(value))
}

fn in_group(group: Int) -> Filter { cell_is(group_column, "=", group) }

fn Job.sketch(self) -> Sketch {
  match self {
    :add(id, group) => [:insert(:items, [[number(id), number(group), number(1)]])]
    :add_next(group) => {
      id = Formula.plus(:query(:count, :items, in_group(group)), number(2))
      [:insert(:items, [[id, number(group), number(0)]])]
    }
    :move(from, to) => [:update(:items, [(group_column, number(to))], in_group(from))]
    :price(id, cost) => [
      :update(:items, [(cost_column, number(cost))], cell_is(id_column, "=", id)),
    ]
    :drop(group, cost) => {
      spared = Filter.either(cell_is(group_column, "<>", group), cell_is(cost_column, "<", cost))
      [:delete(:items, :negated(spared))]
    }
    :raise_within_budget(group) => [
      :update(:items, [(cost_column, :plus(:column(cost_column), number(1)))], in_group(group)),
      :demand(:compare(:query(:sum(cost_column), :items, :all_rows), "<=", number(5))),
    ]
    :gather_cheaper_than(id) => {
      limit = Formula.query(:single(cost_column), :items, cell_is(id_column, "=", id))
      cheaper =
        Filter.both(cell_is(group_column, ">", 0), :compare(:column(cost_column), "<", limit))
      [:update(:items, [(group_column, number(0))], cheaper)]
    }
    :set_rule(seed) => {
      var rng = random.new(seed)
      [:set_rule(:items, sketches.draw_rule(edit rng))]
    }
    :fill(seed) | :drawn(seed) => {
      var rng = random.new(seed)
      if self is :fill(_) { sketches.draw_first_rows(edit rng) } else { sketches.draw(edit rng) }
    }
  }
}

type Name = ann | bob | cy | dee

data Parked {
  sketch: Sketch,
  proposer: Name,
  author: Name,
  revisions: List<Preview>,
  signers: Set<Text> = Set(),
}

fn Parked.shown(self) -> Preview { @revisions[@revisions.size - 1] }

fn Parked.can_be_signed_by(self, name: Name) -> Bool {
  name != @author and name != @proposer and @shown() is :changes(_) and not @signers.has(name.name)
}

fn Parked.counted(self) -> List<Text> { @signers.keys().filter(name => name != @author.name) }

// `nth` picks among the pending proposals.
type Step =
  | exec(Job)
  | propose(Job, Name)
  | approve(nth: u8, Name, is_late: Bool)
  | commit(nth: u8, Name)
  | withdraw(nth: u8, Name)
  | hand_over(nth: u8, to: Name)

type Pair {
  real: Engine,
  replayed: Engine,           // This sees only what the real one would have put in its journal.
  rerun_bytes: Int = 0,       // what the last change's reruns would have added to the journal
  recounts: List<Text> = [],  // those lines of the last commit's receipt
  quorum: Int,
  journal: List<Event> = [],
  contents: Contents = Contents {},
  parked: Map<Int, Parked> = Map(),
  last_id: Int = 0,
  commit_count: Int = 0,
}

fn Pair.new(quorum: Quorum) -> Pair {
  var pair = Pair { real: Engine.new(quorum), replayed: Engine.new(quorum), quorum }
  for one in sketches.Table.all {
    expect pair.accepts(real => real.create_table(one.name, one.columns()))
  }

  pair
}

fn Pair.pick(self, nth: u8) -> Int {
  if @parked.is_empty() { @last_id } else { @parked.key_at(Int(nth) % @parked.size) }
}

fn Pair.accepts<E>(edit self, decide: fn(Engine) -> Event fails E) -> Bool {
  event = decide(@real) catch _ { return false }
  happened = @real.record(event)
  @rerun_bytes = happened[1..].sum(finding => bytes.encode(finding).size)
  if event is :committed(_) {
    @recounts = report.receipt(happened, @real).filter(line => line.starts_with("recounted"))
  }

  for saved in happened {
    @replayed.apply(bytes.try_decode<Event>(bytes.encode(saved)) else panic("an event reads back"))
  }

  @journal.append(happened)
  true
}

fn Pair.take_step(edit self, step: Step) {
  match step {
    :exec(job) => {
      sketch = job.sketch()
      is_allowed = plain.run(sketch, @contents).shown is :changes(changes)
        and @protected_in(changes).is_empty()
      expect @accepts(real => real.execute(sketches.source(sketch), clerk("dee"))) == is_allowed
      if is_allowed { @commit_in_model(sketch) }
    }
    :propose(job, author) => {
      sketch = job.sketch()
      shown = plain.run(sketch, @contents).shown
      request = Request {
        title: "A change",
        source: sketches.source(sketch),
        author: clerk(author.name),
      }

      expect @accepts(real => real.propose(request)) == (shown is :changes(_))
      if shown is :blocked(_) { return }
      @last_id += 1
      @parked[@last_id] = Parked { sketch, proposer: author, author, revisions: [shown] }
    }
    :approve(nth, name, is_late) => {
      id = @pick(nth)
      revision = (@parked.get(id) else return).revisions.size - if is_late { 1 } else { 0 }
      is_allowed = not is_late and @parked[id].can_be_signed_by(name)
      expect @accepts(real => real.approve(id, revision, clerk(name.name))) == is_allowed
      if is_allowed { @parked[id].signers.add(name.name) }
    }
    :commit(nth, name) => {
      id = @pick(nth)
      is_allowed = @parked.has(id) and @status_line(id).contains("ready to commit")
      expect @accepts(real => real.commit(id, clerk(name.name))) == is_allowed
      if is_allowed and @parked.swap_remove(id) is some(closed) { @commit_in_model(closed.sketch) }
    }
    :withdraw(nth, name) => {
      id = @pick(nth)
      is_allowed = @parked.get(id)?.author == name
      expect @accepts(real => real.withdraw(id, clerk(name.name))) == is_allowed
      if is_allowed { @parked.swap_remove(id) }
    }
    :hand_over(nth, to) => {
      id = @pick(nth)
      is_allowed = @parked.has(id) and @parked[id].author != to
      expect @accepts(real => real.hand_over(id, clerk(to.name).by, clerk("dee"))) == is_allowed
      if is_allowed { @parked[id].author = to }
    }
  }
}

fn Pair.protected_in(self, changes: Effects) -> List<Text> {
  @contents.rules.keys().sorted().filter(name => changes.any((line, _) => line.table_name == name))
}

fn Pair.unmet_needs(self, shown: Preview, signers: [Text]) -> List<Text> {
  var unmet = List<Text>()
  if signers.size < @quorum { unmet.push("{signers.size} of {@quorum} sign-offs") }
  for table_name in @protected_in(parts_of(shown).0) {
    rule = @contents.rules[table_name]
    count = rule.names.count(name => signers.has(name.trim().lower_ascii()))
    if count < rule.needed { unmet.push("{count} of {rule.needed} for {table_name}") }
  }

  unmet
}

fn Pair.status_line(self, id: Int) -> Text {
  parked = @parked[id]
  var status = @unmet_needs(parked.shown(), parked.counted()).join(", ")
  if status.is_empty() { status = "ready to commit" }
  if parked.shown() is :blocked(_) { status = "blocked" }
  "proposal {id}, revision {parked.revisions.size}, {status}: A change"
}

fn Pair.would_be_helped(self, parked: Parked, name: Name) -> Bool {
  signers = parked.counted()
  parked.can_be_signed_by(name)
    and @unmet_needs(parked.shown(), signers + [name.name]) != @unmet_needs(parked.shown(), signers)
}

fn Pair.commit_in_model(edit self, sketch: Sketch) {
  var unrevised = Map.of(@parked.keys(), id => (id, @status_line(id)))
  @contents = plain.run(sketch, @contents).after
  @commit_count += 1
  var allowance = 0
  for id in @parked.keys() {
    shown = plain.run(@parked[id].sketch, @contents).shown
    allowance += bytes_allowed(id, @parked[id].shown(), shown)
    if shown == @parked[id].shown() { continue }
    @parked[id].revisions.push(shown)
    @parked[id].signers = Set()
    unrevised.swap_remove(id)
  }

  expect @rerun_bytes <= allowance
  recounted = unrevised.filter((id, line) => line != @status_line(id)).keys().sorted()
  expect @recounts == recounted.map(id => "recounted {@status_line(id)}")
}

// A rerun may add to the journal what a preview of just the rows that differ would, and a byte more
// for each. A row that has left counts as one with no cells, and a blocked preview has no rows.
fn bytes_allowed(id: Int, earlier: Preview, later: Preview) -> Int {
  :changes(now) = later else return bytes.encode(Event.revised(id, later)).size
  (was, _) = parts_of(earlier)
  news = Map.of(differing_rows(was, now), row => (row, now.get(row) else Change.update(Map())))
  bytes.encode(Event.revised(id, :changes(news))).size + news.size
}

fn differing_rows(was: Effects, now: Effects) -> List<Target> {
  (was.keys() + now.keys()).filter(id => was.get(id) != now.get(id))
}

fn Pair.model_conflicts(self) -> List<(Int, Int)> {
  var found = List<(Int, Int)>()
  for first, spoiler in @parked {
    after = plain.run(spoiler.sketch, @contents).after
    for second, other in @parked {
      if first == second or other.shown() is :blocked(_) { continue }
      if plain.run(other.sketch, after).shown != other.shown() { found.push((first, second)) }
    }
  }

  found.sorted()
}

fn Pair.real_conflicts(self, ids: [Int]) -> List<(Int, Int)> {
  conflicts.involving(ids, @real).map(found => (found.spoiler, found.spoiled))
}

fn Pair.expect_agreement(self) {
  var rows: Rows = Map()
  for table_name, by_key in @real.database.rows {
    for key, row in by_key { rows[RowId { table_name, key }] = row }
  }

  ids = @parked.keys().sorted()
  expect Contents { rows, rules: @real.database.rules } == @contents
  expect (@real.pending.keys(), @real.commit_count) == (ids, @commit_count)
  expect @replayed == @real

  expect report.pending(@real, none) == ids.map(id => @status_line(id))
  for name in Name.all {
    helped = ids.filter(id => @would_be_helped(@parked[id], name))
    expect report.pending(@real, clerk(name.name).by) == helped.map(id => @status_line(id))
  }

  pairs = @model_conflicts()
  expect @real_conflicts(@parked.keys()) == pairs
  for id, parked in @parked {
    expect @real_conflicts([id]) == pairs.filter(((first, second)) => id == first or id == second)
    parked.expect_agreement(@real.pending[id], @earlier_previews(id))

    // `==` ignores the order of rows and of cells, which mustn't show in what's printed.
    reopened = @replayed.pending[id]
    expect report.preview_lines(reopened.preview, @real.database.schema)
      == report.preview_lines(reopened.rerun(@real.database), @real.database.schema)
  }
}

// What the journal says that each revision showed.
fn Pair.earlier_previews(self, id: Int) -> List<Preview> {
  var found = List<Preview>(), revision = Revision {}
  for event in @journal {
    revision.follow(id, event)
    if revision.number > found.size { found.push(revision.preview) }
  }

  found
}

fn Parked.expect_agreement(self, real: Proposal, earlier_previews: [Preview]) {
  expect (real.preview, real.revision) == (@shown(), @revisions.size)
  expect real.approvals().map(given => given.stamp.by.name).sorted() == @counted().sorted()
  expect real.author().name == @author.name

  (now, now_blocked) = parts_of(@shown())
  for index, earlier in @revisions {
    (was, was_blocked) = parts_of(earlier)
    ids = differing_rows(was, now)
    rows = Map.of(ids, id => (id, RowDifference { was: was.get(id), now: now.get(id) }))
    expect differences.between(earlier_previews[index], real.preview)
      == differences.Difference { was_blocked, now_blocked, rows }
  }
}

fn parts_of(shown: Preview) -> (Effects, Failure?) {
  match shown {
    :changes(changes) => (changes, none)
    :blocked(failure) => (Map(), failure)
  }
}

fn Pair.check(edit self, step: Step) {
  @take_step(step)
  @expect_agreement()
}

type SmallQuorum = Int where 1 <= it <= 3

// The model tries every pair of proposals after every step, so its time grows as the cube of this.
type History = List<Step> where it.size <= 80

test "the engine agrees with the model" (quorum: SmallQuorum, steps: History) {
  var pair = Pair.new(quorum)
  for step in steps { pair.check(step) }
}

// Generated histories are short, and seldom gather two sign-offs before a commit.
test "the engine agrees with the model over long histories with many approvals" {
  set_time_limit(120s)
  var rng = random.new(each(0..40)), pair = Pair.new(2)
  for _ in 0..300 {
    job = colliding_job(edit rng)
    pair.check(pair.random_step(edit rng, job))
  }
}

test "the engine agrees with the model while a table's rule keeps changing" {
  set_time_limit(120s)
  var rng = random.new(each(0..30)), pair = Pair.new(each(1, 2))
  for _ in 0..120 {
    job = if rng.below(2) == 0 {
      Job.set_rule(u32(rng.below(1 << 32)))
    } else {
      colliding_job(edit rng)
    }

    pair.check(pair.random_step(edit rng, job))
  }
}

test "the engine agrees with the model over histories of any scripts" (
  seed: u32,
  quorum: SmallQuorum,
) {
  set_time_limit(120s)
  var rng = random.new(seed), pair = Pair.new(quorum)
  pair.check(:exec(:fill(seed)))
  for _ in 0..60 {
    job = Job.drawn(u32(rng.below(1 << 32)))
    pair.check(pair.random_step(edit rng, job))
  }
}

fn colliding_job(edit rng: random.Rng) -> Job {
  (a, b) = (rng.below(3), rng.below(3))
  jobs: List<Job> = [
    :add(a, b),
    :add_next(a),
    :move(a, b),
    :price(a, b),
    :drop(a, b),
    :raise_within_budget(a),
    :gather_cheaper_than(a),
  ]
  sketches.one_of(edit rng, jobs)
}

fn Pair.random_step(self, edit rng: random.Rng, job: Job) -> Step {
  nth = u8(rng.below(2))
  name = sketches.one_of(edit rng, Name.all)
  match rng.below(23) {
    0..=3 => :exec(job)
    4..=6 => :propose(job, name)
    7..=15 => :approve(nth, name, rng.below(10) == 0)
    16..=18 => :commit(nth, name)
    19..=20 => :hand_over(nth, name)
    21 => :withdraw(nth, name)
    else => :withdraw(nth, @parked.get(@pick(nth))?.author else name)
  }
}
