// These tests run the real main on a simulated machine.
import tasks
import server/scenarios { run_command }
import ./samples
import ./commands/helpers { approve, docket, exec, maybe_remove_checkpoint, propose, refusal }
import ./commands/helpers { refused_approval, with_approved_move, with_council, with_empty_disk }
import ./commands/helpers { without_times }

test "commits are kept and logged" with scenarios {
  with_council(() => {
    expect docket(`exec --by Dee "insert into committees values ('arts', 5)"`) == "commit 2: 1 row"
    expect docket("tables") == """
      items id:int committee:text status:text cost:int (4 rows)
      committees name:text budget:int (3 rows)
      """
    expect docket("rows committees") == """
      committees 'arts': budget 5
      committees 'parks': budget 100
      committees 'roads': budget 200
      """
    expect docket("log").ends_with("""
      Z
        | insert into committees values ('arts', 5)
        insert committees 'arts': budget 5
      """)
  })
}

test "each kind of failure has its exit code" with scenarios {
  with_council(() => {
    expect refusal("rows minutes") == "1 there's no table named minutes"
    expect refusal("exec --by Dee 'require 1 = 2'")
      == "1 the script fails at line 1: the requirement isn't met"
    expect refusal("exec --by Dee 'delete items'") == "2 line 1, column 8: expected from"
    expect refusal("exec --by ' ' 'delete from items'").starts_with("2 ")
    expect refusal("create-table minutes id:date").starts_with("2 ")
    expect run_command("db exec --by Dee", input: [0xff]).exit_code == 2
    expect refusal("init") == "3 there's already a store there"
    expect run_command("elsewhere tables").exit_code == 3
  })
}

test "an approval outlasts weeks of unrelated work, and the log says who gave it" with scenarios {
  with_approved_move(() => {
    exec("update committees set budget = 0")
    _ = tasks.sleep(24h * 30)
    expect docket("commit 1 --by Cy") == "commit 3: 2 rows"
    expect docket("list") == ""
    expect refusal("show 1") == "1 the proposal has been committed, as commit 3"
    expect without_times(docket("log")).ends_with("""
      commit 3 by Cy
        proposal 1, revision 1: Move
        proposed by Ann
        signed by Bob
        | {samples.move_open_items}
        update items 1: committee 'parks' -> 'roads'
        update items 2: committee 'parks' -> 'roads'
      """)
  })
}

test "a new matching row sends a proposal back for approval" with scenarios {
  with_approved_move(() => {
    expect exec("insert into items values (5, 'parks', 'open', 50)") == """
      commit 2: 1 row
      reran proposal 1: its effects changed, so no earlier sign-off counts
        proposal 1, revision 2, 0 of 1 sign-offs: Move
      """
    expect without_times(docket("show 1")) == """
      proposal 1, revision 2, 0 of 1 sign-offs: Move
        proposed by Ann
        no longer counts: revision 1 signed by Bob
        | {samples.move_open_items}
        update items 1: committee 'parks' -> 'roads'
        update items 2: committee 'parks' -> 'roads'
        update items 5: committee 'parks' -> 'roads'
      """
    expect refusal("commit 1 --by Ann") == "1 the proposal has 0 of 1 sign-offs"
    expect refused_approval(1, "Cy") == "1 the proposal is at revision 2, so review that one"
    expect docket("withdraw 1 --by Ann") == "withdrew proposal 1"
  })
}

test "an approver is shown just what differs from the revision that they signed" with scenarios {
  with_approved_move(() => {
    exec("insert into items values (5, 'parks', 'open', 0), (6, 'parks', 'open', 0)")
    exec("delete from items where id = 1 or id = 6")
    expect docket("diff 1 --for bob") == """
      proposal 1, revision 3, 0 of 1 sign-offs: Move
      differences from revision 1
        - update items 1: committee 'parks' -> 'roads'
        + update items 5: committee 'parks' -> 'roads'
      """
    expect docket("diff 1") == docket("diff 1 --since 2")
    expect docket("diff 1 --since 3").ends_with("\nno differences from revision 3")
    expect refusal("diff 1 --since {each(0, 4)}") == "1 the proposal has no such revision"
    expect refusal("diff 1 --for Bob --since 2").starts_with("2 ")
    expect refusal("diff 1 --for Cy").starts_with("1 they haven't signed")
  })
}

test "a difference shows a changed value, and a script that now fails" with scenarios {
  with_council(() => {
    propose(
      "Raise",
      "update items set cost = (select budget from committees where name = 'parks') where id = 1",
    )
    exec("update committees set budget = 7")
    expect docket("diff 1")
      .ends_with("- update items 1: cost 10 -> 100\n  + update items 1: cost 10 -> 7")
    exec("delete from committees")
    expect docket("diff 1") == """
      proposal 1, revision 3, blocked: Raise
      differences from revision 2
        + the script fails at line 1: the select doesn't match exactly one row
        - update items 1: cost 10 -> 7
      """
  })
}

test "a conflict is mentioned from when it arises until it's gone" with scenarios {
  with_approved_move(() => {
    warning = "warning: committing proposal 2 would change the effects of proposal 1"
    expect not propose("Close", "update items set status = 'closed' where cost > 35")
      .contains("warning")
    expect exec("update items set cost = 99 where id = 1").ends_with(warning)
    expect docket("show {each(1, 2)}").ends_with(warning)
    expect approve(2, "Bob", revision: 2).ends_with(warning)
    expect docket("conflicts") == warning
    _ = docket("withdraw 2 --by Ann")
    expect docket("conflicts") == ""
    expect propose("Reopen", "update items set status = 'open'")
      .ends_with(warning.replace("2", "3"))
  })
}

test "a store asks for the sign-offs that it was made with, and logs those that counted"
    with scenarios {
  with_empty_disk(() => {
    _ = docket("init --sign-offs 2")
    _ = docket("create-table items id:int")
    propose("Clear", "delete from items")
    approve(1, "Eve")
    exec("insert into items values (1)")
    expect approve(1, "Bob", revision: 2) == "proposal 1, revision 2, 1 of 2 sign-offs: Clear"
    maybe_remove_checkpoint()
    expect refusal("commit 1 --by Ann") == "1 the proposal has 1 of 2 sign-offs"
    for name in ["Cy", "Dee"] {
      expect approve(1, name, revision: 2) == "proposal 1, revision 2, ready to commit: Clear"
    }

    _ = tasks.sleep(48h)
    expect docket("commit 1 --by Ann") == "commit 2: 1 row"
    expect docket("log").contains("commit 2 by Ann at 2027-03-03T")
    expect docket("log").contains("signed by Bob at 2027-03-01T")
    expect without_times(docket("log")).ends_with("""
      commit 2 by Ann
        proposal 1, revision 2: Clear
        proposed by Ann
        signed by Bob
        signed by Cy
        signed by Dee
        | delete from items
        delete items 1
      """)
  })
}

test "sign-offs stay void when the effects change and then change back" with scenarios {
  with_approved_move(() => {
    exec("update committees set budget = 0; update items set status = 'closed' where id = 1")
    exec("update items set status = 'open' where id = 1")
    maybe_remove_checkpoint()
    expect docket("diff 1 --for Bob").ends_with("\nno differences from revision 1")
    expect refusal("commit 1 --by Ann") == "1 the proposal has 0 of 1 sign-offs"
  })
}

test "a new table leaves an approval alone, even if it's named like a column" with scenarios {
  with_approved_move(() => {
    _ = docket("create-table {each("status", "committee", "item")} items:text status:int")
    expect docket("commit 1 --by Ann") == "commit 2: 2 rows"
  })
}

test "every row is shown, in order of table and then of key" with scenarios {
  with_council(() => {
    _ = docket("create-table votes id:int")
    source = "insert into votes values (10), (-20), (9); update committees set budget = 100"
    expect propose("Vote", source) == """
      proposal 1, revision 1, 0 of 1 sign-offs: Vote
        match committees 'parks': no change
        update committees 'roads': budget 200 -> 100
        insert votes -20
        insert votes 9
        insert votes 10
      """
    expect docket("diff 1").ends_with("\nno differences from revision 1")
    exec(source)
    expect docket("rows votes") == "votes -20\nvotes 9\nvotes 10"
  })
}

test "a difference shows a failure that has ended, but not one that's the same" with scenarios {
  with_council(() => {
    add_arts = "insert into committees values ('arts', 5)"
    propose("Add", add_arts)
    exec(add_arts)
    exec("delete from committees")
    expect docket("diff 1").lines()[2..] == [
      "  - the script fails at line 1: committees 'arts' already exists",
      "  + insert committees 'arts': budget 5",
    ]
    exec(add_arts)
    expect docket("diff 1 --since 2").ends_with("\nno differences from revision 2")
  })
}

test "a conflict is mentioned when it arises from a commit that changes no effects" with scenarios {
  with_council(() => {
    propose("Raise", "update items set cost = 30 where id = 1")
    propose("Check", "require (select sum(cost) from items) <= 150")
    expect exec("update items set cost = 80 where id = 4") == """
      commit 2: 1 row
      reran proposal 2: its effects are the same
      warning: committing proposal 1 would change the effects of proposal 2
      """
  })
}
