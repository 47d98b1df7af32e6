// What `diff` shows an approver.
import server/scenarios
import ./helpers { docket, exec, propose, refusal, with_approved_move, with_council }

test "an approver is shown just what differs from the revision that they signed" with scenarios {
  with_approved_move(() => {
    exec("insert into items values (5, 'parks', 'open', 0), (6, 'parks', 'open', 0)")
    exec("delete from items where id = 1 or id = 6")
    expect docket("diff 1 --for bob") == """
      proposal 1, revision 3, 0 of 1 sign-offs: Move
      differences from revision 1
        - update items 1: committee 'parks' -> 'roads'
        + update items 5: committee 'parks' -> 'roads'
      """
    expect docket("diff 1") == docket("diff 1 --since 2")
    expect docket("diff 1 --since 3").ends_with("\nno differences from revision 3")
    expect refusal("diff 1 --since {each(0, 4)}") == "1 the proposal has no such revision"
    expect refusal("diff 1 --for Bob --since 2").starts_with("2 ")
    expect refusal("diff 1 --for Cy").starts_with("1 they haven't signed")
  })
}

test "a difference shows a changed value, and a script that now fails" with scenarios {
  with_council(() => {
    propose(
      "Raise",
      "update items set cost = (select budget from committees where name = 'parks') where id = 1",
    )
    exec("update committees set budget = 7")
    expect docket("diff 1")
      .ends_with("- update items 1: cost 10 -> 100\n  + update items 1: cost 10 -> 7")
    exec("delete from committees")
    expect docket("diff 1") == """
      proposal 1, revision 3, blocked: Raise
      differences from revision 2
        + the script fails at line 1: the select doesn't match exactly one row
        - update items 1: cost 10 -> 7
      """
  })
}

test "a difference shows a failure that has ended, but not one that's the same" with scenarios {
  with_council(() => {
    add_arts = "insert into committees values ('arts', 5)"
    propose("Add", add_arts)
    exec(add_arts)
    exec("delete from committees")
    expect docket("diff 1").lines()[2..] == [
      "  - the script fails at line 1: committees 'arts' already exists",
      "  + insert committees 'arts': budget 5",
    ]
    exec(add_arts)
    expect docket("diff 1 --since 2").ends_with("\nno differences from revision 2")
  })
}
