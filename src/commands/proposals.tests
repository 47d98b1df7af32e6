// Previewing, approving and committing a proposal.
import tasks
import server/scenarios
import ../samples
import ./helpers { approve, docket, exec, maybe_remove_checkpoint, propose, refusal }
import ./helpers { refused_approval, with_approved_move, with_council, with_empty_disk }
import ./helpers { without_times }

test "every row is shown, in order of table and then of key" with scenarios {
  with_council(() => {
    _ = docket("create-table votes id:int")
    source = "insert into votes values (10), (-20), (9); update committees set budget = 100"
    expect propose("Vote", source) == """
      proposal 1, revision 1, 0 of 1 sign-offs: Vote
        match committees 'parks': no change
        update committees 'roads': budget 200 -> 100
        insert votes -20
        insert votes 9
        insert votes 10
      """
    expect docket("diff 1").ends_with("\nno differences from revision 1")
    exec(source)
    expect docket("rows votes") == "votes -20\nvotes 9\nvotes 10"
  })
}

test "an approval outlasts weeks of unrelated work, and the log says who gave it" with scenarios {
  with_approved_move(() => {
    exec("update committees set budget = 0")
    _ = tasks.sleep(24h * 30)
    expect docket("commit 1 --by Cy") == "commit 3: 2 rows"
    expect docket("list") == ""
    expect refusal("show 1") == "1 the proposal has been committed, as commit 3"
    expect without_times(docket("log")).ends_with("""
      commit 3 by Cy
        proposal 1, revision 1: Move
        proposed by Ann
        signed by Bob
        | {samples.move_open_items}
        update items 1: committee 'parks' -> 'roads'
        update items 2: committee 'parks' -> 'roads'
      """)
  })
}

test "a new matching row sends a proposal back for approval" with scenarios {
  with_approved_move(() => {
    expect exec("insert into items values (5, 'parks', 'open', 50)") == """
      commit 2: 1 row
      reran proposal 1: its effects changed, so no earlier sign-off counts
        proposal 1, revision 2, 0 of 1 sign-offs: Move
      """
    expect without_times(docket("show 1")) == """
      proposal 1, revision 2, 0 of 1 sign-offs: Move
        proposed by Ann
        no longer counts: revision 1 signed by Bob
        | {samples.move_open_items}
        update items 1: committee 'parks' -> 'roads'
        update items 2: committee 'parks' -> 'roads'
        update items 5: committee 'parks' -> 'roads'
      """
    expect refusal("commit 1 --by Ann") == "1 the proposal has 0 of 1 sign-offs"
    expect refused_approval(1, "Cy") == "1 the proposal is at revision 2, so review that one"
    expect docket("withdraw 1 --by Ann") == "withdrew proposal 1"
  })
}

test "a store asks for the sign-offs that it was made with, and logs those that counted"
    with scenarios {
  with_empty_disk(() => {
    _ = docket("init --sign-offs 2")
    _ = docket("create-table items id:int")
    propose("Clear", "delete from items")
    approve(1, "Eve")
    exec("insert into items values (1)")
    expect approve(1, "Bob", revision: 2) == "proposal 1, revision 2, 1 of 2 sign-offs: Clear"
    maybe_remove_checkpoint()
    expect refusal("commit 1 --by Ann") == "1 the proposal has 1 of 2 sign-offs"
    for name in ["Cy", "Dee"] {
      expect approve(1, name, revision: 2) == "proposal 1, revision 2, ready to commit: Clear"
    }

    _ = tasks.sleep(48h)
    expect docket("commit 1 --by Ann") == "commit 2: 1 row"
    expect docket("log").contains("commit 2 by Ann at 2027-03-03T")
    expect docket("log").contains("signed by Bob at 2027-03-01T")
    expect without_times(docket("log")).ends_with("""
      commit 2 by Ann
        proposal 1, revision 2: Clear
        proposed by Ann
        signed by Bob
        signed by Cy
        signed by Dee
        | delete from items
        delete items 1
      """)
  })
}

test "sign-offs stay void when the effects change and then change back" with scenarios {
  with_approved_move(() => {
    exec("update committees set budget = 0; update items set status = 'closed' where id = 1")
    exec("update items set status = 'open' where id = 1")
    maybe_remove_checkpoint()
    expect docket("diff 1 --for Bob").ends_with("\nno differences from revision 1")
    expect refusal("commit 1 --by Ann") == "1 the proposal has 0 of 1 sign-offs"
  })
}

test "a new table leaves an approval alone, even if it's named like a column" with scenarios {
  with_approved_move(() => {
    _ = docket("create-table {each("status", "committee", "item")} items:text status:int")
    expect docket("commit 1 --by Ann") == "commit 2: 2 rows"
  })
}
