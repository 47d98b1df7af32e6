// Commands that run at the same time.
import server/scenarios { check_concurrent }
import ./helpers { Writer, readers, remove_checkpoint, with_approved_move, with_empty_disk }
import ./helpers { with_two_proposals }

test "two commands at once act as if one ran after the other" (first: Writer, second: Writer)
    with scenarios {
  with_two_proposals(() => check_concurrent(first.arguments, second.arguments, reads: readers))
}

test "nobody gets past a rule by committing just as it changes" with scenarios {
  with_approved_move(() => {
    protect = `db exec --by Cy "protect items by 1 of 'Cy'"`
    check_concurrent(protect, each(Writer.exec, Writer.commit).arguments, reads: readers)
  })
}

test "a hand-over and another command on that proposal act as if one ran after the other"
    with scenarios {
  with_approved_move(() => {
    other = each(Writer.commit, Writer.withdraw, Writer.hand_over)
    check_concurrent(Writer.hand_over.arguments, other.arguments, reads: readers)
  })
}

test "of two people who make a store at once, only one succeeds" with scenarios {
  with_empty_disk(() => check_concurrent("db init", "db init --sign-offs 2"))
}

test "a reader sees all of a change or none of it" (writer: Writer) with scenarios {
  with_two_proposals(() => check_concurrent("db list", writer.arguments, reads: readers))
}

test "a reader isn't confused by a checkpoint that's saved as it reads" with scenarios {
  with_two_proposals(() => {
    remove_checkpoint()
    check_concurrent("db {each("list", "log")}", Writer.commit.arguments, reads: readers)
  })
}
