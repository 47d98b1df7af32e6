# Notes

## Rules that must always hold
1. A proposal commits exactly the changes to rows and rules that I approved, on exactly the rows that
   I saw, or it doesn't commit.
2. No proposal commits until enough different colleagues have signed it. Neither its current author
   nor the clerk who proposed it is a colleague, and spellings that match are one person.
3. A protected table's rows and rule change only by a proposal whose current revision is signed by
   enough such colleagues on the list in force just before it commits.
4. When a proposal's effects change, no earlier sign-off counts again, even if they change back.
5. A commit that leaves a proposal's effects alone never costs it a sign-off. If it changes a table's
   rule, the same sign-offs are counted against the new one.
6. A pending proposal changes no rows or rules, and holds up nobody's work.
7. What I'm shown is true now: the preview, the differences since I signed, and which proposals
   would spoil which. Nothing done for speed changes them, and nor does opening the store again,
   with or without a checkpoint.
8. A proposal is shown as ready to commit exactly when `commit` would accept it.
9. A proposal can be withdrawn by its current author, and by nobody else. Handing it over changes no
   rows, no rules and no other proposal, and never changes what it would do.
10. What a command has reported as done survives a crash, and no command is ever half done.
11. A change reported as done is in the store that the command read, and harms no other, even if the
    store's folder is moved or relinked meanwhile. Replacing the files inside the folder during a
    write isn't covered.
12. A comment in a new script never silently hides a line that follows it.
13. A proposal that an earlier version left pending means the same in this one, even if a comment
    hides a line of it or a name in it would now be refused, and keeps its colleagues' sign-offs.
14. A version from before protected tables refuses to change a store that has one, however fresh its
    checkpoint.

## Other rules that a user would notice

### Effects
- An update's effect is the row's key and the old and new value of each cell that changes. So an edit
  to another column, such as an item's title, doesn't cancel an approval to move it. A script that
  depends on the title can say so in a `where` or a `require`.
- A delete's effect is the whole row, so any edit to that row cancels its approval.
- A row is known by its key, so an approval survives one commit that deletes the row and inserts
  another with that key, if the effect on it is the same.
- A row that one script inserts and then deletes isn't shown, and doesn't touch its table.
- A preview shows each rule that the script sets, before and after, ahead of all rows. It's an effect,
  but isn't counted as a row.
- A rule with its names spelled or ordered differently is a different rule, so setting it changes the
  effects of a pending proposal that sets that table's rule.

### Proposals
- A script that fails can't be proposed, but one that matches no rows can.
- Anyone may commit an approved proposal. Nothing commits by itself, and nothing expires.
- A sign-off can't be taken back, and a proposal can't be edited.
- One sign-off counts toward the store's number and every list that names its signer. A status line
  gives just the unmet needs.
- Becoming blocked, failing for another reason and working again each make a new revision. A blocked
  proposal can't be signed, and is in no conflict warning.
- Warnings are only about pairs. If two proposals only spoil a third together, the warning comes when
  the first of them commits.
- `show` and `log` list every sign-off for the revision, whether or not a rule names its signer. But
  `show` lists the current author's as `no longer counts`, and `log` leaves it out.
- A rule is accepted even if some proposals could never meet it. Under `2 of 'Ann', 'Bob'`, someone
  other than those two has to propose it and be its author.

### Hand-overs
- A proposal keeps its number, title and script. It can be handed over again, or while it's blocked.
- Whoever is handed a proposal is no colleague until it's handed on, so a hand-over can leave a ready
  proposal short of a sign-off. Then, unless they proposed it, they can sign it, and a sign-off that
  they gave for this revision counts again.
- `show` and `log` say who proposed it, and then give a line for each hand-over. A hand-over's `from`
  name is spelled as it was when that person became the author.

### Names
- A name or a title is one line, and has to have something in it that can be seen. A title needs no
  letter or digit.
- The gaps between words tell names apart, so "Jo Anne" isn't "Joanne" and `O'Brien` isn't `OBrien`.
  Nor is it `OʼBrien` with U+02BC, which Unicode calls a letter. The dot of an i doesn't, as Turkish
  needs, and nor does an accent or other mark that's on a space or a symbol.
- Names that an earlier version saved are matched in today's way. The proposer's own sign-off is
  dropped from a pending proposal, and one person counts once, so a saved rule that needs two
  spellings of one person can't be met. `log` keeps a commit's sign-offs as they were.
- A saved name with no letter or digit, such as `★` or a blank, matches like any other, so those made
  only of punctuation and symbols are all one person, whose saved sign-off counts once. Spelled as it
  was saved, such a name can still `approve` and `list --for` while a rule lists it, `withdraw` its
  proposal, and `diff --for` one that it signed.

### Tables and scripts
- A table's columns, a row's key and a store's number of sign-offs never change.
- A table or a column is named with a-z, 0-9 and _, starting with a letter, and not `and`, `from`,
  `not`, `or`, `select`, `set` or `where`. A script may write names and keywords in any case.
- A query is answered once, before its statement changes anything, or in an insert, before its own
  row is added.
- Text is compared by its bytes, and nobody is warned of letters that look alike, such as "é" and an
  "e" with an accent after it. It's printed with `\` doubled, and with `\u{…}` for a control
  character, an invisible, private or unassigned one, and any space but the plain one.
- A comment would hide a line if it has a carriage return, U+000B, U+000C, U+0085, U+2028 or U+2029
  anywhere but as its last character. The first such character is reported, with
  `end a comment with a line feed`, before any other mistake in its script.
- Parentheses nest up to 200 deep.

### The store's files
- If the disk fails as a change is being confirmed, the command says that it may have been saved.
- A command that writes exits with 3 if its folder has been removed, or it finds that the journal has
  been replaced.
- STORE may be a symbolic link, but the three files in it may not.
