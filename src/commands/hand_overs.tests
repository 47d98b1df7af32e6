// Handing a proposal to a new author.
import tasks
import server/scenarios
import ../samples
import ./helpers { approve, docket, exec, hand_over, journal_bytes, maybe_remove_checkpoint }
import ./helpers { propose, refusal, refused_approval, titles_for, with_approved_move }
import ./helpers { with_council, with_empty_disk, with_two_proposals, without_times }

test "a proposal that's handed over can be withdrawn by its new author alone" with scenarios {
  with_empty_disk(() => {
    expect docket("init --sign-offs 2") == "created a store"
    expect docket("create-table items id:int committee:text status:text") == "created table items"
    expect propose("Add the pond", "insert into items values (1, 'parks', 'open')") == """
      proposal 1, revision 1, 0 of 2 sign-offs: Add the pond
        insert items 1: committee 'parks', status 'open'
      """
    expect approve(1, "Bob") == "proposal 1, revision 1, 1 of 2 sign-offs: Add the pond"
    expect hand_over(1, " Cy  Lee") == """
      handed proposal 1 from Ann to Cy Lee
      proposal 1, revision 1, 1 of 2 sign-offs: Add the pond
      """
    maybe_remove_checkpoint()
    expect refusal("hand-over 1 --to 'CY LEE' --by Dee") == "1 the proposal is already theirs"
    expect refusal("withdraw 1 --by {each("Ann", "Dee")}")
      == "1 only its author can withdraw a proposal"
    expect docket("withdraw 1 --by 'cy lee'") == "withdrew proposal 1"
  })
}

test "a hand-over that's refused saves nothing" with scenarios {
  with_two_proposals(() => {
    _ = docket("commit 1 --by Ann")
    _ = docket("withdraw 2 --by Ann")
    propose("Clear", "delete from items")
    journal = journal_bytes()
    for id in [0, 1, 2, 4] {
      expect refusal("hand-over {id} --to Ann --by Dee") == refusal("withdraw {id} --by Ann")
    }

    expect refusal("hand-over 3 --to ' ANN' --by Dee") == "1 the proposal is already theirs"
    for bad in ["' '", "\u{200b}", "'a\n  signed by Bob'"] {
      expect refusal("hand-over 3 --to {bad} --by Dee").starts_with("2 ")
      expect refusal("hand-over 3 --to Cy --by {bad}").starts_with("2 ")
    }

    for half in ["--to Cy", "--by Dee"] { expect refusal("hand-over 3 {half}").starts_with("2 ") }
    expect journal_bytes() == journal
  })
}

test "a hand-over gives no warnings, and works again, even on a blocked proposal" with scenarios {
  with_approved_move(() => {
    expect propose("Add", "insert into items values (5, 'parks', 'open', 0)").contains("warning")
    expect hand_over(2, "Cy")
      == "handed proposal 2 from Ann to Cy\nproposal 2, revision 1, 0 of 1 sign-offs: Add"
    exec("insert into items values (5, 'roads', 'open', 0)")
    expect hand_over(2, "ann")
      == "handed proposal 2 from Cy to ann\nproposal 2, revision 2, blocked: Add"
    expect refusal("withdraw 2 --by Cy") == "1 only its author can withdraw a proposal"
    expect docket("withdraw 2 --by Ann") == "withdrew proposal 2"
  })
}

test "a sign-off doesn't count while its signer is the author" with scenarios {
  with_approved_move(() => {
    exec("protect items by 1 of 'Bob'")
    unmet = "0 of 1 sign-offs, 0 of 1 for items"
    expect hand_over(1, "BOB").ends_with("\nproposal 1, revision 1, {unmet}: Move")
    maybe_remove_checkpoint()
    expect refusal("commit 1 --by Bob") == "1 the proposal has {unmet}"
    expect hand_over(1, "Cy").ends_with("\nproposal 1, revision 1, ready to commit: Move")
    expect docket("commit 1 --by Cy") == "commit 3: 2 rows"
  })
}

test "neither the author nor the clerk who proposed it can sign, but one in between can"
    with scenarios {
  with_council(() => {
    propose("Clear", "delete from items")
    hand_over(1, "Bob")
    hand_over(1, "Cy")
    for name in ["Ann", "Cy"] {
      expect titles_for(name) == ""
      expect refused_approval(1, name) == "1 you can't approve your own proposal"
    }

    expect titles_for("Bob") == "Clear"
    expect approve(1, "Bob") == "proposal 1, revision 1, ready to commit: Clear"
  })
}

test "show and log give each of a proposal's own hand-overs, oldest first" with scenarios {
  with_two_proposals(() => {
    approve(1, "Cy")
    _ = tasks.sleep(24h)
    _ = docket("hand-over 1 --to ' Di  Lee' --by 'Eve  Ray '")
    hand_over(2, "Fay")
    _ = tasks.sleep(24h)
    hand_over(1, "Bob")
    maybe_remove_checkpoint()
    shown = docket("show 1")
    expect without_times(shown).starts_with("""
      proposal 1, revision 1, ready to commit: Move
        proposed by Ann
        handed to Di Lee by Eve Ray
        handed to Bob by Dee
        no longer counts: revision 1 signed by Bob
        signed by Cy
        | update
      """)
    expect shown.lines()[1..4].map(line => line.cut_text(" at ").1?.first_bytes(10) else "")
      == ["2027-03-01", "2027-03-02", "2027-03-03"]

    _ = docket("commit 1 --by Ann")
    expect docket("log").contains(shown.lines()[1..4].join("\n"))
    expect without_times(docket("log")).ends_with("""
      commit 2 by Ann
        proposal 1, revision 1: Move
        proposed by Ann
        handed to Di Lee by Eve Ray
        handed to Bob by Dee
        signed by Cy
        | {samples.move_open_items}
        update items 1: committee 'parks' -> 'roads'
        update items 2: committee 'parks' -> 'roads'
      """)
  })
}
