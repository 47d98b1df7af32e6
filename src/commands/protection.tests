// Protected tables, and the sign-offs that they need.
import server/scenarios
import ./helpers { approve, docket, exec, journal_bytes, maybe_remove_checkpoint, propose, refusal }
import ./helpers { refused_approval, titles_for, with_approved_move, with_council, with_empty_disk }

test "setting a rule is an effect like any other, but isn't counted as a row" with scenarios {
  with_council(() => {
    propose("Guard", "protect items by 2 of 'Bob', 'Cy', 'Di'")
    expect propose("Free", "unprotect items") == """
      proposal 2, revision 1, 0 of 1 sign-offs: Free
        rule items: unprotected -> unprotected
      warning: committing proposal 1 would change the effects of proposal 2
      """
    approve(1, "Bob")
    expect docket("commit 1 --by Ann")
      .starts_with("commit 2: 0 rows\nreran proposal 2: its effects changed")

    maybe_remove_checkpoint()
    expect docket("diff 2").lines()[2..] == [
      "  - rule items: unprotected -> unprotected",
      "  + rule items: 2 of 'Bob', 'Cy', 'Di' -> unprotected",
    ]
    expect docket("tables") == """
      items id:int committee:text status:text cost:int (4 rows), protected by 2 of 'Bob', 'Cy', 'Di'
      committees name:text budget:int (2 rows)
      """
    expect docket("log").ends_with("\n  rule items: unprotected -> 2 of 'Bob', 'Cy', 'Di'")
  })
}

test "exec refuses a script that touches a protected table, and saves nothing" with scenarios {
  with_council(() => {
    exec("protect items by 1 of 'Dee'")
    journal = journal_bytes()
    source = each(
      "insert into items values (5, 'parks', 'open', 0)",
      "delete from committees; delete from items where id = 1",
      "update items set cost = cost",
      "unprotect items; delete from items",
      "protect items by 1 of 'Dee'",
    )
    expect refusal("exec --by Dee \"{source}\"") == "1 items is protected, so propose the change"
    expect journal_bytes() == journal
  })
}

test "exec may read a protected table, or leave it with no line in the preview" with scenarios {
  with_council(() => {
    exec("protect items by 1 of 'Bob'")
    expect exec("update committees set budget = (select sum(cost) from items)")
      == "commit 3: 2 rows"
    expect exec("delete from items where id = 5") == "commit 4: 0 rows"
    expect exec("insert into items values (5, '', '', 0); delete from items where id = 5")
      == "commit 5: 0 rows"
  })
}

test "exec names the first protected table, unless the script fails" with scenarios {
  with_council(() => {
    exec("protect items by 1 of 'Bob'; protect committees by 1 of 'Bob'")
    expect refusal("exec --by Dee 'unprotect items; delete from committees'")
      == "1 committees is protected, so propose the change"
    expect refusal("exec --by Dee 'delete from items; require 1 = 2'")
      == "1 the script fails at line 1: the requirement isn't met"
  })
}

test "a proposal is judged by the rule in force, and not by the one that it sets" with scenarios {
  with_empty_disk(() => {
    expect docket("init") == "created a store"
    expect docket("create-table items id:int committee:text status:text") == "created table items"
    inserts =
      "insert into items values (1, 'parks', 'open'), (2, 'roads', 'open'), (3, 'parks', 'closed')"
    expect exec("protect items by 1 of 'Bob', 'Ann'; {inserts}") == "commit 1: 3 rows"
    expect refusal("exec --by Bob 'unprotect items; delete from items where id = 3'")
      == "1 items is protected, so propose the change"

    transfer = "update items set committee = 'roads' where status = 'open'; unprotect items; "
      + "protect items by 2 of 'Eve', 'Di O''Hara', 'Cy'"
    expect propose("Hand over to roads", transfer) == """
      proposal 1, revision 1, 0 of 1 sign-offs, 0 of 1 for items: Hand over to roads
        rule items: 1 of 'Bob', 'Ann' -> 2 of 'Eve', 'Di O''Hara', 'Cy'
        update items 1: committee 'parks' -> 'roads'
        match items 2: no change
      """
    expect approve(1, "Eve") == "proposal 1, revision 1, 0 of 1 for items: Hand over to roads"
    expect refused_approval(1, "Ann") == "1 you can't approve your own proposal"
    expect refusal("commit 1 --by Bob") == "1 the proposal has 0 of 1 for items"
    expect approve(1, "BOB") == "proposal 1, revision 1, ready to commit: Hand over to roads"
    expect docket("commit 1 --by Ann") == "commit 2: 2 rows"
  })
}

test "a sign-off counts toward the store's number and every list that names its signer"
    with scenarios {
  with_council(() => {
    exec("protect items by 2 of 'Bob', 'Cy', ' Di  Işık'; protect committees by 1 of 'cy'")
    propose("Clear", "delete from items; delete from committees")
    unmet = "0 of 1 sign-offs, 0 of 1 for committees, 0 of 2 for items"
    expect docket("list") == "proposal 1, revision 1, {unmet}: Clear"
    expect refusal("commit 1 --by Ann") == "1 the proposal has {unmet}"
    expect approve(1, "Cy") == "proposal 1, revision 1, 1 of 2 for items: Clear"
    expect approve(1, "DI IŞIK") == "proposal 1, revision 1, ready to commit: Clear"
    expect docket("commit 1 --by Ann") == "commit 3: 6 rows"
  })
}

test "a proposal needs a table's approvers only while its preview touches that table"
    with scenarios {
  with_council(() => {
    exec("protect items by 1 of 'Bob'")
    propose("Trim", "delete from items where cost > (select sum(budget) from committees)")
    expect approve(1, "Eve") == "proposal 1, revision 1, ready to commit: Trim"
    expect exec("update committees set budget = 15")
      .ends_with("\n  proposal 1, revision 2, 0 of 1 sign-offs, 0 of 1 for items: Trim")
    approve(1, "Bob", revision: 2)
    exec("update committees set budget = 0")
    expect approve(1, "Eve", revision: 3) == "proposal 1, revision 3, 0 of 1 for items: Trim"
  })
}

test "a new rule recounts the sign-offs that a proposal has, and loses none" with scenarios {
  with_council(() => {
    exec("protect items by 1 of 'Bob'")
    for id in 1..=3 { propose("Drop{id}", "delete from items where id = {id}") }
    approve(1, "Bob")
    approve(2, "Cy")
    propose("Swap", "protect items by 1 of 'Cy'")
    approve(4, "Bob")
    expect docket("conflicts") == ""
    expect docket("commit 4 --by Ann") == """
      commit 3: 0 rows
      recounted proposal 1, revision 1, 0 of 1 for items: Drop1
      recounted proposal 2, revision 1, ready to commit: Drop2
      """
    maybe_remove_checkpoint()
    expect refusal("commit 1 --by Ann") == "1 the proposal has 0 of 1 for items"

    propose("Free", "unprotect items")
    approve(5, "Cy")
    expect docket("commit 5 --by Ann") == """
      commit 4: 0 rows
      recounted proposal 1, revision 1, ready to commit: Drop1
      recounted proposal 3, revision 1, 0 of 1 sign-offs: Drop3
      """
    expect docket("commit 1 --by Ann") == "commit 5: 1 row"
  })
}

test "recounts come between reruns and warnings, and leave out a new revision" with scenarios {
  with_approved_move(() => {
    propose("Drop", "delete from items where id = 1")
    expect exec("protect items by 1 of 'Cy'; update items set cost = 0 where id = 1") == """
      commit 2: 1 row
      reran proposal 1: its effects are the same
      reran proposal 2: its effects changed, so no earlier sign-off counts
        proposal 2, revision 2, 0 of 1 sign-offs, 0 of 1 for items: Drop
      recounted proposal 1, revision 1, 0 of 1 for items: Move
      warning: committing proposal 1 would change the effects of proposal 2
      warning: committing proposal 2 would change the effects of proposal 1
      """
  })
}

test "list --for shows just the proposals that a person's sign-off would help" with scenarios {
  with_council(() => {
    exec("protect items by 2 of 'Ann', 'Bob', 'Cy', 'Di'")
    for title in ["Unsigned", "Half", "Ready"] { propose(title, "delete from items") }
    propose("Blocked", "delete from items; require (select count(*) from committees) > 0")
    exec("delete from committees")
    approve(2, "Bob")
    approve(3, "Bob")
    approve(3, "Cy")
    expect docket("list --for DI") == """
      proposal 1, revision 1, 0 of 1 sign-offs, 0 of 2 for items: Unsigned
      proposal 2, revision 1, 1 of 2 for items: Half
      """
    expect titles_for(each("bob", "Eve")) == "Unsigned"
    expect titles_for("Ann") == ""
    expect refusal("list --for ' '").starts_with("2 ")
  })
}
