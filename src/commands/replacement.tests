// A store's folder that's replaced while a command runs.
import file_details
import io
import sim
import server/scenarios { CommandResult, run_command }
import ./helpers { approve, docket, readers, with_two_proposals }

// The ways for the folder `other` to take the place of `first`, to which `db` is a link.
type Replacement = relinked | moved_aside | removed

fn Replacement.carry_out(self) {
  match self {
    :relinked => {
      io.remove("db")
      file_details.make_symlink("other", "db")
    }
    :moved_aside => io.rename("first", "old")
    :removed => io.remove_tree("first")
  }

  if self is not :relinked { io.rename("other", "first") }
}

fn files_in(folder: Path) -> Map<Text, List<u8>> {
  Map.of(io.list_names(folder), name => (name, io.read("{folder}/{name}")))
}

fn answers_from(folder: Str) -> List<CommandResult> {
  readers.map(command => run_command(command.replace("db ", "{folder} ")))
}

fn copy_store(to: Str) {
  for name, contents in files_in("db") { scenarios.write_file("{to}/{name}", contents) }
}

// `first` and `undisturbed` are copies of one store, and `other` has gone its own way.
fn make_stores() {
  copy_store("other")
  expect run_command("other exec --by Eve 'delete from items'").exit_code == 0
  approve(2, "Cy")
  copy_store("undisturbed")
  io.rename("db", "first")
  file_details.make_symlink("first", "db")
}

fn with_two_stores(scene: fn() fails io.Error) {
  with_two_proposals(() => {
    make_stores() catch e { panic("{e}") }
    scene() catch e { panic("{e}") }
  })
}

// Tries the replacement just before each of the command's file operations, and after them all.
fn run_during(replacement: Replacement, command: Str) -> CommandResult {
  operation = each(1..=70)
  (ran, paused) = sim.pause_at_file_operation(
    operation,
    1m,
    () => run_command(command),
    _ => {
      replacement.carry_out() catch e { panic("{e}") }
    },
  )

  if operation == 70 { expect paused is none }
  if paused is none { replacement.carry_out() }
  ran
}

test "whenever a store is replaced, a change goes whole into the one that it read, or is refused"
    with scenarios {
  set_time_limit(120s)
  with_two_stores(() => {
    if each(false, true) { io.remove("first/checkpoint") }  // Then the change saves one.
    (before, other_files) = (answers_from("first"), files_in("other"))
    raise = "exec --by Dee 'update committees set budget = (select count(*) from items)'"
    undisturbed = run_command("undisturbed {raise}")

    replacement = each(Replacement.all)
    ran = run_during(replacement, "db {raise}")
    is_in_other = ran == CommandResult { stdout: "commit 3: 2 rows\n" }
    is_in_first = ran.exit_code == 0 and ran.stdout == undisturbed.stdout
    expect is_in_first or is_in_other or (ran.exit_code, ran.stdout) == (3, "")
    if is_in_other {
      expect docket("rows committees").count("budget 0") == 2
      expect docket("log").count("-> 0") == 2
    } else {
      expect files_in("db") == other_files
    }

    if replacement is not :removed {
      expect answers_from(if replacement is :relinked { "first" } else { "old" })
        == if is_in_first { answers_from("undisturbed") } else { before }
    }
  })
}

test "whenever a store is replaced, a reader sees just one of the two" with scenarios {
  set_time_limit(120s)
  with_two_stores(() => {
    command = each("list", "log", "diff 1")
    either = ["first", "other"].map(folder => run_command("{folder} {command}"))
    expect either.has(run_during(each(:relinked, :moved_aside), "db {command}"))
  })
}
