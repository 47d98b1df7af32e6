import ./diff { Revision }
import ./differences
import ./effects { Change, Target }
import ./samples { clerk }

fn deleting(keys: [Int]) -> Preview {
  :changes(
    Map.of(
      keys,
      key => (Target { table_name: "items", key: :int(key) }, Change.delete([:int(key)])),
    )
  )
}

fn signed_by_bob() -> Proposal {
  var signed =
    Proposal.new(Request { title: "", source: "", author: clerk("Ann") }, deleting([1, 2]))
  signed.sign(clerk("Bob"))
  signed
}

test "signing twice counts once" {
  var signed = signed_by_bob()
  signed.sign(clerk("BOB"))
  expect signed.approvals().size == 1
}

test "the same effects in another order keep their sign-offs" {
  var signed = signed_by_bob()
  signed.revise(:revised(1, deleting([2, 1])))
  expect (signed.revision, signed.approvals().size) == (1, 1)
}

test "a sign-off doesn't come back when the effects do" {
  var signed = signed_by_bob()
  signed.revise(:revised(1, deleting([1])))
  signed.revise(:revised(1, deleting([1, 2])))
  expect (signed.revision, signed.approvals().size) == (3, 0)
  signed.sign(clerk("Bob"))
  expect signed.approvals().size == 1
}

type SmallKey = Int where 0 <= it <= 3

test "the difference from any revision has just the rows that differ" (
  reruns: List<List<SmallKey>?>,
) {
  var parked = signed_by_bob()
  var followed = Revision { number: 1, preview: parked.preview }
  var seen: List<(Revision, List<Int>)> = [(followed, [1, 2])]
  for rerun in reruns {
    keys: List<Int> = if rerun is some(found) { found.map(key => Int(key)) } else { [] }
    failure = preview.Failure { line: 1, obstacle: :unmet_requirement }
    outcome: Preview = if rerun is none { :blocked(failure) } else { deleting(keys) }
    parked.revise(:revised(1, outcome))
    followed.follow(1, :revised(1, outcome))
    expect followed.number == parked.revision
    seen.push((followed, keys))

    for (revision, earlier_keys) in seen {
      difference = differences.between(revision.preview, parked.preview)
      for key in 0..=3 {
        expect difference.rows.has(Target { table_name: "items", key: :int(key) })
          == (earlier_keys.has(key) != keys.has(key))
      }
    }
  }
}
