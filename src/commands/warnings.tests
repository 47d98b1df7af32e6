// Which commands warn of a conflict.
import server/scenarios
import ./helpers { approve, docket, exec, propose, with_approved_move, with_council }

test "a conflict is mentioned from when it arises until it's gone" with scenarios {
  with_approved_move(() => {
    warning = "warning: committing proposal 2 would change the effects of proposal 1"
    expect not propose("Close", "update items set status = 'closed' where cost > 35")
      .contains("warning")
    expect exec("update items set cost = 99 where id = 1").ends_with(warning)
    expect docket("show {each(1, 2)}").ends_with(warning)
    expect approve(2, "Bob", revision: 2).ends_with(warning)
    expect docket("conflicts") == warning
    _ = docket("withdraw 2 --by Ann")
    expect docket("conflicts") == ""
    expect propose("Reopen", "update items set status = 'open'")
      .ends_with(warning.replace("2", "3"))
  })
}

test "a conflict is mentioned when it arises from a commit that changes no effects" with scenarios {
  with_council(() => {
    propose("Raise", "update items set cost = 30 where id = 1")
    propose("Check", "require (select sum(cost) from items) <= 150")
    expect exec("update items set cost = 80 where id = 4") == """
      commit 2: 1 row
      reran proposal 2: its effects are the same
      warning: committing proposal 1 would change the effects of proposal 2
      """
  })
}
