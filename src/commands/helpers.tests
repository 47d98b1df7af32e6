// What the tests in this folder share. They run the real main on a simulated machine, where the
// store is the folder `db`.
import server/scenarios { CommandResult, run_command }
import ../main
import ../samples

// Runs a command that has to succeed, and returns what it prints.
pub fn docket(command: Str) -> Text {
  ran = run_command("db {command}")
  expect (ran.exit_code, ran.stderr) == (0, "")
  ran.stdout.trim_end()
}

// Runs a command that has to print nothing, and returns its exit code and its message.
pub fn refusal(command: Str) -> Text {
  ran = run_command("db {command}")
  expect ran.stdout == ""
  "{ran.exit_code} {ran.stderr.trim_prefix("docket: ").trim_end()}"
}

pub fn exec(source: Str) -> ignorable Text { docket("exec --by Dee \"{source}\"") }

pub fn propose(title: Str, source: Str, author: Str = "Ann") -> ignorable Text {
  docket("propose --by '{author}' --title '{title}' \"{source}\"")
}

pub fn approve(id: Int, name: Str, revision: Int = 1) -> ignorable Text {
  docket(approval(id, name, revision))
}

pub fn refused_approval(id: Int, name: Str, revision: Int = 1) -> Text {
  refusal(approval(id, name, revision))
}

fn approval(id: Int, name: Str, revision: Int) -> Text {
  "approve {id} --revision {revision} --by '{name}'"
}

pub fn hand_over(id: Int, name: Str) -> ignorable Text {
  docket("hand-over {id} --to '{name}' --by Dee")
}

pub fn titles_for(name: Str) -> Text {
  docket("list --for '{name}'").lines().filter_map(line => line.words().last()).join(" ")
}

pub fn without_times(text: Str) -> Text {
  text.lines()
    .map(line => if line.ends_with("Z") { line.cut_text(" at ").0 } else { line })
    .join("\n")
}

pub fn journal_bytes() -> List<u8>? { scenarios.read_file_bytes("db/journal") }

pub fn remove_checkpoint() { scenarios.remove_file("db/checkpoint") }

// Runs the rest of the test both ways.
pub fn maybe_remove_checkpoint() {
  if each(false, true) { remove_checkpoint() }
}

pub fn with_empty_disk(scene: fn()) { scenarios.run(main.main, autostart: false, scene) }

pub fn with_council(scene: fn()) {
  with_empty_disk(() => {
    _ = docket("init")
    _ = docket("create-table items id:int committee:text status:text cost:int")
    _ = docket("create-table committees name:text budget:int")
    expect run_command("db exec --by Dee", input: samples.first_rows)
      == CommandResult { stdout: "commit 1: 6 rows\n" }
    scene()
  })
}

// Proposal 1 moves items 1 and 2, and Bob has approved it.
pub fn with_approved_move(scene: fn()) {
  with_council(() => {
    expect propose("Move", samples.move_open_items) == """
      proposal 1, revision 1, 0 of 1 sign-offs: Move
        update items 1: committee 'parks' -> 'roads'
        update items 2: committee 'parks' -> 'roads'
      """
    expect approve(1, "Bob") == "proposal 1, revision 1, ready to commit: Move"
    scene()
  })
}

// Proposal 2, which nobody has signed, deletes item 1.
pub fn with_two_proposals(scene: fn()) {
  with_approved_move(() => {
    propose("Drop", "delete from items where id = 1")
    scene()
  })
}

// Each command that changes a store, as it could follow `with_two_proposals`.
pub table Writer | arguments: Str {
  create_table   | "db create-table minutes id:int"
  exec           | "db exec --by Dee 'delete from items where id = 1'"
  propose        | "db propose --by Cy --title Clear 'delete from items'"
  approve        | "db approve 2 --revision 1 --by Cy"
  commit         | "db commit 1 --by Ann"
  withdraw       | "db withdraw 1 --by Ann"
  hand_over      | "db hand-over 1 --to Bob --by Dee"
}

pub const readers: List<Text> = ["db tables", "db rows items", "db list"]
