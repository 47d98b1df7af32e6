// docket STORE COMMAND
//
// Input is read before the store is locked, and output is written after it's unlocked, so a slow
// terminal holds nobody up.
import cli
import io
import scan
import system
import ./arguments { Arguments, Command }
import ./conflicts
import ./database { Schema }
import ./diff
import ./engine { Engine, Refusal }
import ./events { Event }
import ./names
import ./parser
import ./people { Person, Stamp }
import ./proposal { Request }
import ./report { HandOvers, Lines }
import ./store { StoreError }

table Exit     | code: u8 {
  refused      | 1
  bad_input    | 2
  store_failed | 3
  output_lost  | 4
}

type UnreadableScript { reason: Text }
type OutputLost { cause: io.Error }

// Only these write a store or lock it, so a command that only reads holds nobody up. And only a
// replay skips the reruns.
claim never uses files except [files.read, io.Folder.sync, store.create, store.change]
claim never uses Engine.apply except [Engine.record, store.load]

// Only a script that's already pending is read without checking its comments and names.
claim never uses parser.parse_pending except [proposal.Proposal.steps]

// Whatever is recorded has passed the rule for its kind of command.
claim before Engine.record(_, event) {
  (any Engine.create_table returned allowed { identical(event, allowed) })
    or (any Engine.execute returned allowed { identical(event, allowed) })
    or (any Engine.propose returned allowed { identical(event, allowed) })
    or (any Engine.approve returned allowed { identical(event, allowed) })
    or (any Engine.commit returned allowed { identical(event, allowed) })
    or (any Engine.withdraw returned allowed { identical(event, allowed) })
    or (any Engine.hand_over returned allowed { identical(event, allowed) })
}

// No command touches a protected table without its approvers, as listed at that very moment.
claim before Engine.record(state, event) { state.is_permitted(event) }

fn main() -> u8 {
  given = cli.read<Arguments>("docket") catch e { return cli.report(e) }
  print(run(given.store.path(), given.command)) catch failure {
    return match failure {
      Refusal(refusal) => stop(:refused, report.refusal_line(refusal))
      scan.ParseError(e) => stop(:bad_input, "line {e.line}, column {e.column}: {e.message}")
      UnreadableScript(e) => stop(:bad_input, "can't read the script: {e.reason}")
      names.Flaw(flaw) => stop(:bad_input, flaw.message)
      StoreError(e) => stop(:store_failed, store_message(e))
      io.Error(e) => stop(:store_failed, "{e}")
      OutputLost(e) =>
        stop(:output_lost, "the command was carried out, but its output was lost: {e.cause}")
    }
  }

  0
}

fn print(lines: Lines) {
  io.with_stdout(add => for line in lines { add("{line}\n") }) catch cause {
    fail OutputLost { cause }
  }
}

// Returns what's left to print.
fn run(folder: Path, command: Command) -> Lines {
  // A path may come to name another store at any moment. So it's only used once, to open a folder,
  // and all else is done through that.
  claim io.Folder.open_to_read.calls.size + io.Folder.open_to_edit.calls.size <= 1
  claim never uses files except [
    io.Folder.open_to_read,
    io.Folder.open_to_edit,
    io.Folder.open_or_create,
    io.Folder.lock,
    io.Folder.exists,
    io.Folder.stat,
    io.Folder.read,
    io.Folder.open,
    io.File.read_exact,
    io.File.stat,
    io.Folder.save,
    io.Folder.sync,
    io.Folder.open_appender,
    io.Appender.cut_to,
    io.Appender.add,
    io.Appender.sync,
  ]

  match command {
    :init(policy) => {
      store.create(folder, policy.sign_offs)
      ["created a store"]
    }
    :create_table(name, columns) =>
      change(folder, state => state.create_table(name, columns.map(given => given.column)))
    :tables => report.tables(store.snapshot(folder).database)
    :rows(name) => report.rows(store.snapshot(folder).database, name)
    :exec(script, actor) => {
      source = read_script(script)
      change(folder, state => state.execute(source, stamp(people.named(actor.by))))
    }
    :propose(script, pitch) => {
      source = read_script(script)
      request = Request { title: pitch.title, source, author: stamp(people.named(pitch.by)) }
      change(folder, state => state.propose(request))
    }
    :list(audience) => {
      state = store.snapshot(folder)
      approver = audience.approver.map(name => names.admit(name, :listed_in_a_rule, state))
      report.pending(state, approver)
    }
    :show(id) => report.details(id, store.snapshot(folder))
    :diff(id, baseline) => {
      reader = store.Reader.open(folder)
      report.difference(id, diff.compare(id, baseline, reader), reader.state)
    }
    :conflicts => {
      state = store.snapshot(folder)
      report.warnings(state.pending.keys(), state)
    }
    :approve(id, signature) => change(folder, state => {
      signer = names.admit(signature.by, :listed_in_a_rule, state)
      state.approve(id, signature.revision, stamp(signer))
    })
    :commit(id, actor) => change(folder, state => state.commit(id, stamp(people.named(actor.by))))
    :withdraw(id, author) => change(folder, state => {
      state.withdraw(id, stamp(names.admit(author.by, :author_of(id), state)))
    })
    :hand_over(id, succession) => change(
      folder,
      state => state.hand_over(id, people.named(succession.to), stamp(people.named(succession.by))),
    )
    :log => commit_log(folder)
  }
}

fn change<E>(folder: Path, decide: fn(Engine) -> Event fails E) -> Lines {
  // Warnings can be slow to find, and a clerk who saw nothing might make the change again.
  claim before conflicts.involving(_, _) { io.with_stdout returned _ }

  changed = store.change(folder, decide)
  print(report.receipt(changed.saved, changed.state))
  report.warnings_after(changed.saved, changed.state)
}

// A commit doesn't repeat its proposal's hand-overs, since a new field there would keep earlier
// versions out of stores that have none.
fn commit_log(folder: Path) -> Lines {
  var lines: Lines = [], schema: Schema = Map(), hand_overs: HandOvers = Map()
  store.each_event(folder, event => {
    if event is :table_created(name, columns) { schema[name] = columns }
    if event is :handed_over(id, transfer) { hand_overs.get_or_insert(id, []).push(transfer) }
    if event is :committed(commit) { lines += report.commit_lines(commit, schema, hand_overs) }
  })

  lines
}

fn read_script(argument: Text?) -> Text {
  input = if argument is some(given) {
    system.raw_name_bytes(given)
  } else {
    io.read_stdin() catch e { fail UnreadableScript { reason: "{e}" } }
  }

  text = input.utf8() else fail UnreadableScript { reason: "it isn't UTF-8" }
  text.trim_prefix("\u{feff}")  // Some editors start a file with a byte-order mark.
}

fn stamp(take by: Person) -> Stamp { Stamp { by, at: Clock.now() } }

fn store_message(problem: StoreError) -> Text {
  match problem {
    :not_a_store => "there's no store there; make one with init"
    :already_a_store => "there's already a store there"
    :damaged(file_name) => "the store's {file_name} file is damaged"
    :unconfirmed(e) => "the change may or may not have been saved, so look before you retry: {e}"
  }
}

fn stop(exit: Exit, message: Str) -> u8 {
  io.report(exit.code, "docket: {system.unquoted_line(message)}")
}
