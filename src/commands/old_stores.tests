// Stores that earlier versions wrote.
import server/scenarios
import ./helpers { approve, docket, exec, hand_over, maybe_remove_checkpoint, propose, refusal }
import ./helpers { refused_approval, remove_checkpoint, titles_for, with_empty_disk, without_times }

fn with_old_store(files: [(Str, [u8])], scene: fn()) {
  with_empty_disk(() => {
    for (name, contents) in files { scenarios.write_file("db/{name}", contents) }
    scene()
  })
}

// An early version made this store, which needs two sign-offs. It took a name with a no-break space
// in it for another person's. Ann Lee wrote all five proposals, and these people signed them:
//   1. Ann Lee and Cy
//   2. Bob Ray, twice
//   3. Bob Ray at revision 1, and again at revision 2
//   4. Bob Ray and Cy
//   5. Ann Lee and Cy, after which it was committed
const spaced_names = embed "../../test/old_stores/spaced_names/"

test "in an old store, an author's own sign-off doesn't count, and nor does a second one"
    with scenarios {
  with_old_store(spaced_names, () => {
    maybe_remove_checkpoint()
    expect refused_approval(3, "Bob Ray", revision: 2) == "1 you've already signed this revision"
    expect docket("diff 3 --for 'Bob Ray'").ends_with("no differences from revision 2")
    for id in 1..=3 {
      expect refusal("commit {id} --by Cy") == "1 the proposal has 1 of 2 sign-offs"
    }

    gap = each(" ", "\u{a0}")
    expect refused_approval(4, "Ann{gap}Lee") == "1 you can't approve your own proposal"
    expect refused_approval(4, "Bob{gap}Ray") == "1 you've already signed this revision"
    expect docket("commit 4 --by Cy") == "commit 2: 1 row"
    expect docket("rows items") == "items 4\nitems 5"
    expect docket("withdraw 1 --by 'Ann{gap}Lee'") == "withdrew proposal 1"
  })
}

// The version that made this store let punctuation and symbols tell names apart. It needs two
// sign-offs. minutes needs 2 of Smith-Lee, Smith–Lee and Cy, and budget needs ★. Of its proposals:
//   1. is O'Brien's, and O’Brien and Cy signed it.
//   2. adds a minute, and Smith-Lee and Smith–Lee signed it.
//   3. protects items by 1 of O'Brien, O’Brien and U+2800, and U+2800 and Cy signed it.
//   4. adds to budget, and its author is ???.
//   5. was handed to "Bob.", signed by Bob, and handed to Cy.
const punctuated_names = embed "../../test/old_stores/punctuated_names/"

fn with_punctuated_names(scene: fn()) {
  with_old_store(punctuated_names, () => {
    if each(false, true) {
      remove_checkpoint()
      _ = docket("create-table notes id:int")  // This saves a new one.
    }

    scene()
  })
}

test "saved spellings of one name count once, and never for their own proposal" with scenarios {
  with_punctuated_names(() => {
    expect docket("list") == """
      proposal 1, revision 1, 1 of 2 sign-offs: Own
      proposal 2, revision 1, 1 of 2 sign-offs, 1 of 2 for minutes: Twice
      proposal 3, revision 1, ready to commit: Rule
      proposal 4, revision 1, 0 of 2 sign-offs, 0 of 1 for budget: Symbols
      proposal 5, revision 1, 1 of 2 sign-offs: Handed
      """
    expect hand_over(5, "Bob").ends_with("0 of 2 sign-offs: Handed")
    approve(2, "Cy")
    expect docket("commit 2 --by Ann") == "commit 2: 1 row"
  })
}

test "a pending script may list names that a new one can't" with scenarios {
  with_punctuated_names(() => {
    expect docket("commit 3 --by Ann") == """
      commit 2: 0 rows
      recounted proposal 1, revision 1, 1 of 2 sign-offs, 0 of 1 for items: Own
      """
    expect docket("tables").contains("protected by 1 of 'O''Brien', 'O’Brien', '\u{2800}'")
  })
}

test "a saved name that has no letter or digit keeps its part, and gets no other" with scenarios {
  with_punctuated_names(() => {
    expect docket("diff 3 --for \u{2800}").ends_with("no differences from revision 1")
    expect refused_approval(1, "\u{2800}").starts_with("2 ")
    expect refusal("withdraw 4 --by ★").starts_with("2 ")
    expect docket("withdraw 4 --by ???") == "withdrew proposal 4"

    propose("Raise", "insert into budget values (6)")
    approve(6, "Cy")
    expect titles_for("★").ends_with("Raise")
    expect approve(6, "★") == "proposal 6, revision 1, ready to commit: Raise"
  })
}

// The version that made this store let a comment hide a line, and saved each revision's whole
// preview. The store needs two sign-offs, and has items 1, 2, 3 and 5. Ann wrote both proposals:
//   1. closes every item, since its `where` is hidden. Bob and Cy have signed revision 2.
//   2. raises every cost. It was blocked at revision 2, and Bob has signed revision 4.
const hidden_lines = embed "../../test/old_stores/hidden_lines/"

fn with_hidden_lines(scene: fn()) {
  with_old_store(hidden_lines, () => {
    maybe_remove_checkpoint()
    scene()
  })
}

test "an old proposal whose comment hides a line keeps its meaning and its sign-offs"
    with scenarios {
  with_hidden_lines(() => {
    expect without_times(docket("show 1")) == """
      proposal 1, revision 2, ready to commit: Close
        proposed by Ann
        no longer counts: revision 1 signed by Eve
        signed by Bob
        signed by Cy
        | update items set status = 'closed' -- only item 1\\u\{d}where id = 1
        update items 1: status 'open' -> 'closed'
        update items 2: status 'open' -> 'closed'
        update items 3: status 'open' -> 'closed'
        update items 5: status 'open' -> 'closed'
      """
    expect approve(2, "Cy", revision: 4) == "proposal 2, revision 4, ready to commit: Raise"
    expect docket("commit 1 --by Ann")
      == "commit 5: 4 rows\nreran proposal 2: its effects are the same"
    expect docket("withdraw 2 --by Ann") == "withdrew proposal 2"
  })
}

test "an old store keeps its log and its revisions, and takes new ones" with scenarios {
  with_hidden_lines(() => {
    exec("delete from items where id = 2")
    maybe_remove_checkpoint()
    expect docket("diff 2 --for Eve") == """
      proposal 2, revision 5, 0 of 2 sign-offs: Raise
      differences from revision 1
        - update items 1: cost 10 -> 11
        + update items 1: cost 15 -> 16
        - update items 2: cost 20 -> 21
        + update items 5: cost 5 -> 6
      """
    expect docket("diff 2 --since 2").lines()[2..] == [
      "  - the script fails at line 2: the requirement isn't met",
      "  + update items 1: cost 15 -> 16",
      "  + update items 3: cost 30 -> 31",
      "  + update items 5: cost 5 -> 6",
    ]
    expect docket("log").lines().count(line => line.starts_with("commit ")) == 5
    expect docket("log").contains(`-- three\u{d}, (4, 'open', 40)`)
  })
}

test "an old proposal can be handed over, and keeps its meaning and its sign-offs" with scenarios {
  with_hidden_lines(() => {
    before = without_times(docket("show 1"))
    expect hand_over(1, "Eve")
      == "handed proposal 1 from Ann to Eve\nproposal 1, revision 2, ready to commit: Close"
    expect without_times(docket("show 1"))
      == before.replace("proposed by Ann", "proposed by Ann\n  handed to Eve by Dee")
    expect docket("commit 1 --by Eve").starts_with("commit 5: 4 rows")
  })
}

test "an old store's first change replaces its checkpoint, which has every revision"
    with scenarios {
  with_old_store(each(spaced_names[..], hidden_lines[..], punctuated_names[..]), () => {
    before = scenarios.read_file_bytes("db/checkpoint")
    _ = docket("create-table notes id:int")
    expect scenarios.read_file_bytes("db/checkpoint") != before
  })
}
