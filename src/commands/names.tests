// Which names a command accepts, and which spellings are one person.
import server/scenarios
import ./helpers { approve, docket, propose, refusal, refused_approval, with_approved_move }
import ./helpers { with_council, with_empty_disk }

test "nobody can sign without a name that can be seen" with scenarios {
  with_approved_move(() => {
    expect refused_approval(1, each("\u{200b}", "\u{ad} \u{3164}")).starts_with("2 ")
  })
}

test "no command takes a new name that has no letter or digit, but a title may" with scenarios {
  with_approved_move(() => {
    command = each(
      "exec --by NAME 'delete from items'",
      "propose --by NAME --title Clear 'delete from items'",
      "list --for NAME",
      "diff 1 --for NAME",
      "approve 1 --revision 1 --by NAME",
      "commit 1 --by NAME",
      "withdraw 1 --by NAME",
      "hand-over 1 --to NAME --by Dee",
      "hand-over 1 --to Cy --by NAME",
    )
    for name in ["\u{2800}", "???", "\u{fff9}", "\u{301}", "\u{3164}.", "\u{e000}"] {
      expect refusal(command.replace("NAME", name)).starts_with("2 ")
    }

    for name in ["7", "道", "\u{ff18}."] { approve(1, name) }
    expect propose("???", "require 1 = 1").contains(": ???\n")
  })
}

test "a name or a title can't forge a line of a preview" with scenarios {
  with_council(() => {
    forged = each("a\n  no rows change", "a\u{1b}[8m")
    expect refusal("propose --by Ann --title '{forged}' 'delete from items'").starts_with("2 ")
    expect refusal("propose --by '{forged}' --title Clear 'delete from items'").starts_with("2 ")
  })
}

test "no spelling of a name lets its owner sign their own proposal, or sign twice" with scenarios {
  with_council(() => {
    propose("Clear", "delete from items", author: "Ann Lee")
    approve(1, "Bob Ray")
    gap = each("  ", "\u{a0}", "\u{3000}", " \u{200b}")
    expect refused_approval(1, "ann{gap}LEE") == "1 you can't approve your own proposal"
    expect refused_approval(1, "BOB{gap}Ray") == "1 you've already signed this revision"
    expect docket("diff 1 --for 'BOB{gap}Ray'").ends_with("no differences from revision 1")
    expect refusal("withdraw 1 --by 'Bob{gap}Ray'") == "1 only its author can withdraw a proposal"
    expect docket("withdraw 1 --by 'ann{gap}LEE'") == "withdrew proposal 1"
  })
}

test "punctuation doesn't make an author her own colleague" with scenarios {
  with_empty_disk(() => {
    expect docket("init --sign-offs 2") == "created a store"
    expect docket("create-table items id:int cost:int") == "created table items"
    source = "insert into items values (1, 10), (2, 10), (3, 10), (4, 99); "
      + "update items set cost = cost + 5 "
      + "where (id = 3 or id = 1 or id = 3 or id = 4 or id = 9) and cost < 50"
    expect docket("propose --by \"O'Brien\" --title 'Add and raise' '{source}'") == """
      proposal 1, revision 1, 0 of 2 sign-offs: Add and raise
        insert items 1: cost 15
        insert items 2: cost 10
        insert items 3: cost 15
        insert items 4: cost 99
      """
    for name in ["O’Brien", "\u{ff2f}\u{2800}Bri\u{fff9}en."] {
      expect refused_approval(1, name) == "1 you can't approve your own proposal"
    }

    expect refused_approval(1, "\u{2800}").starts_with("2 ")
    expect approve(1, "Ann Smith-Lee") == "proposal 1, revision 1, 1 of 2 sign-offs: Add and raise"
    expect refusal(`exec --by Dee "protect items by 2 of 'Ann Smith-Lee', 'Ann Smith–Lee'"`)
      == "2 line 1, column 40: this person is listed twice"
  })
}

test "a blank, a format character or a wide letter doesn't make an author her own colleague"
    with scenarios {
  with_approved_move(() => {
    expect refused_approval(1, each("Ann\u{2800}", "Ann\u{fff9}", "\u{ff21}nn"))
      == "1 you can't approve your own proposal"
  })
}

test "a Turkish name is the same person in capitals" with scenarios {
  with_council(() => {
    (author, signer) = each(("Işık", "IŞIK"), ("İpek", "ipek"), ("Çelik", "ÇELİK"))
    propose("Clear", "delete from items", author)
    expect refused_approval(1, signer) == "1 you can't approve your own proposal"
  })
}
