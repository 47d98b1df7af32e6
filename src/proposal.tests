import ./effects { Change, RowId }
import ./samples { clerk }

fn deleting(keys: [Int]) -> Preview {
  :changes(
    Map.of(keys, key => (RowId { table_name: "items", key: :int(key) }, Change.delete([:int(key)])))
  )
}

fn signed_by_bob() -> Proposal {
  var signed =
    Proposal.new(Request { title: "", source: "", author: clerk("Ann") }, deleting([1, 2]))
  signed.sign(clerk("Bob"))
  signed
}

test "signing twice counts once" {
  var signed = signed_by_bob()
  signed.sign(clerk("BOB"))
  expect signed.approvals().size == 1
}

test "the same effects in another order keep their sign-offs" {
  var signed = signed_by_bob()
  signed.revise(deleting([2, 1]))
  expect (signed.revision, signed.approvals().size) == (1, 1)
}

test "a sign-off doesn't come back when the effects do" {
  var signed = signed_by_bob()
  signed.revise(deleting([1]))
  signed.revise(deleting([1, 2]))
  expect (signed.revision, signed.approvals().size) == (3, 0)
  signed.sign(clerk("Bob"))
  expect signed.approvals().size == 1
}
