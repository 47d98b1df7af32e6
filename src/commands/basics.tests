// Direct commits, and exit codes.
import server/scenarios { run_command }
import ./helpers { docket, refusal, with_council }

test "commits are kept and logged" with scenarios {
  with_council(() => {
    expect docket(`exec --by Dee "insert into committees values ('arts', 5)"`) == "commit 2: 1 row"
    expect docket("tables") == """
      items id:int committee:text status:text cost:int (4 rows)
      committees name:text budget:int (3 rows)
      """
    expect docket("rows committees") == """
      committees 'arts': budget 5
      committees 'parks': budget 100
      committees 'roads': budget 200
      """
    expect docket("log").ends_with("""
      Z
        | insert into committees values ('arts', 5)
        insert committees 'arts': budget 5
      """)
  })
}

test "each kind of failure has its exit code" with scenarios {
  with_council(() => {
    expect refusal("rows minutes") == "1 there's no table named minutes"
    expect refusal("exec --by Dee 'require 1 = 2'")
      == "1 the script fails at line 1: the requirement isn't met"
    expect refusal("exec --by Dee 'delete items'") == "2 line 1, column 8: expected from"
    expect refusal("exec --by ' ' 'delete from items'").starts_with("2 ")
    expect refusal("create-table minutes id:date").starts_with("2 ")
    expect run_command("db exec --by Dee", input: [0xff]).exit_code == 2
    expect refusal("init") == "3 there's already a store there"
    expect run_command("elsewhere tables").exit_code == 3
  })
}
