// These tests run the real main on a simulated machine.
import server/scenarios { CommandResult, check_all_or_nothing, check_concurrent, run_command }
import ./samples

// Runs a command that has to succeed, and returns what it prints.
fn docket(command: Str) -> Text {
  ran = run_command("db {command}")
  expect (ran.exit_code, ran.stderr) == (0, "")
  ran.stdout.trim_end()
}

// Runs a command that has to print nothing, and returns its exit code and its message.
fn refusal(command: Str) -> Text {
  ran = run_command("db {command}")
  expect ran.stdout == ""
  "{ran.exit_code} {ran.stderr.trim_prefix("docket: ").trim_end()}"
}

fn with_council(scene: fn()) {
  scenarios.run(main, autostart: false, () => {
    _ = docket("init")
    _ = docket("create-table items id:int committee:text status:text cost:int")
    _ = docket("create-table committees name:text budget:int")
    expect run_command("db exec --by Dee", input: samples.first_rows)
      == CommandResult { stdout: "commit 1: 6 rows\n" }
    scene()
  })
}

test "commits are kept and logged" with scenarios {
  with_council(() => {
    expect docket(`exec --by Dee "insert into committees values ('arts', 5)"`) == "commit 2: 1 row"
    expect docket("tables") == """
      items id:int committee:text status:text cost:int (4 rows)
      committees name:text budget:int (3 rows)
      """
    expect docket("rows committees") == """
      committees 'arts': budget 5
      committees 'parks': budget 100
      committees 'roads': budget 200
      """
    expect docket("log").ends_with("""
      Z
        | insert into committees values ('arts', 5)
        insert committees 'arts': budget 5
      """)
  })
}

test "each kind of failure has its exit code" with scenarios {
  with_council(() => {
    expect refusal("rows minutes") == "1 there's no table named minutes"
    expect refusal("exec --by Dee 'require 1 = 2'")
      == "1 the script fails at line 1: the requirement isn't met"
    expect refusal("exec --by Dee 'delete items'") == "2 line 1, column 8: expected from"
    expect refusal("exec --by ' ' 'delete from items'").starts_with("2 ")
    expect refusal("create-table minutes id:date").starts_with("2 ")
    expect run_command("db exec --by Dee", input: [0xff]).exit_code == 2
    expect refusal("init") == "3 there's already a store there"
    expect run_command("elsewhere tables").exit_code == 3
  })
}

table Writer   | arguments: Str {
  create_table | "db create-table minutes id:int"
  exec         | "db exec --by Dee 'delete from items where id = 1'"
}

const readers: List<Text> = ["db tables", "db rows items"]

test "two commands at once act as if one ran after the other" (first: Writer, second: Writer)
    with scenarios {
  with_council(() => check_concurrent(first.arguments, second.arguments, reads: readers))
}

test "a reader sees all of a change or none of it" (writer: Writer) with scenarios {
  with_council(() => check_concurrent("db rows items", writer.arguments, reads: readers))
}

test "whatever fails, a command is done completely or not at all" with scenarios {
  with_council(() => check_all_or_nothing(each(Writer.all).arguments, reads: readers))
}
