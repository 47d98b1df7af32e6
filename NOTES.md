# Notes

## Open questions
- What should happen to a saved rule such as `2 of 'O''Brien', 'O’Brien'`? It now lists one person, who
  counts once, so it can never be met and nothing can change that table. For now it's left so, since
  lowering the number would let one person do what needed two. A pending script can still set one.
- Should a saved sign-off from a blank name, such as U+2800, still count? It may be the author's, but
  nothing says whose it is. For now it counts, once, since saved sign-offs have to keep working.
- Does rule 16 have to cover replacing the files *inside* a store's folder? A writer looks for that
  before each write, and refuses. But whoever moves them takes no lock, so in the instant between
  the look and the write, the newcomer's files can still be harmed. README.md says to move the folder.

## Rules that must always hold
1. A proposal commits exactly the changes to rows and rules that I approved, on exactly the rows that
   I saw, or it doesn't commit.
2. No proposal commits until enough different colleagues of its author have signed it. Neither its
   current author nor the clerk who proposed it counts as one, here or in rule 11. Spellings
   that match are one person.
3. When a proposal's effects change, no earlier sign-off counts again, even if they change back.
4. A commit that leaves a proposal's effects alone never costs it a sign-off. If it changes a table's
   rule, the same sign-offs are counted against the new one.
5. A pending proposal changes no rows or rules, and holds up nobody's work.
6. What I'm shown is true now: the preview, the differences since I signed, and which proposals
   would spoil which.
7. What a command has reported as done survives a crash, and no command is ever half done.
8. A comment in a new script never silently hides a line that follows it.
9. A proposal that an earlier version left pending means the same in this one, even if a comment
   hides a line of it or a name in it would now be refused, and keeps its colleagues' sign-offs.
10. The preview that I'm shown after the store is opened again is exactly what the last rerun gave,
    with or without a checkpoint.
11. A protected table's rows and rule change only by a proposal whose current revision is signed by
    enough different people, other than its author, on the list in force just before it commits.
12. A proposal is shown as ready to commit exactly when `commit` would accept it.
13. An earlier version refuses to change a store that has a protected table, however fresh its
    checkpoint.
14. Handing a proposal over changes no rows, no rules and no other proposal, and never changes what
    it would do.
15. A proposal can be withdrawn by its current author, and by nobody else.
16. A change reported as done is in the store that the command read, and harms no other, whatever is
    moved or relinked meanwhile.
17. Nothing done for speed changes a preview, a difference or a warning.

## Other rules that a user would notice
- An update's effect is the row's key and the old and new value of each cell that changes. So an edit
  to another column, such as an item's title, doesn't cancel an approval to move it. A script that
  depends on the title can say so in a `where` or a `require`.
- A delete's effect is the whole row, so any edit to that row cancels its approval.
- A row is known by its key, so an approval survives one commit that deletes the row and inserts
  another with that key, if the effect on it is the same.
- A row that matches, but already has the new values, counts as an effect.
- Anyone can commit a script directly, with no approval, unless it touches a protected table. So
  anyone can give an unprotected table its first rule.
- A rule is accepted even if some proposals could never meet it. Under `2 of 'Ann', 'Bob'`, someone
  other than those two has to propose it and be its author. Nothing overrides a rule whose approvers
  have left.
- A rule with its names spelled or ordered differently is a different rule, so setting it changes the
  effects of a pending proposal that sets that table's rule.
- `show` and `log` list every sign-off for the revision, whether or not a rule names its signer. But
  `show` lists the current author's as `no longer counts`, and `log` leaves it out.
- A hand-over keeps the new author's sign-off, but it doesn't count while they're the author. So a
  hand-over can leave a ready proposal short of a sign-off.
- The clerk who proposed a script can never sign it, even once it's been handed over.
- Someone who was handed a proposal, and didn't propose it, is a colleague again once it's handed on.
  They can sign it, and a sign-off that they gave for this revision counts again.
- A hand-over's `from` name is spelled as it was when that person became the author.
- Warnings are only about pairs. If two proposals only spoil a third together, the warning comes when
  the first of them commits.
- Nobody is warned of letters that look alike. A Cyrillic "а" prints like a Latin "a", and "é" like
  "e" with an accent after it, but they're different text.
- Names are taken on trust, and "Jo Anne" isn't "Joanne".
- Names that differ only in the dot of an i are the same person, as Turkish needs. An accent or other
  mark that's on a space or a symbol is ignored.
- Sign-offs that an earlier version saved are matched in today's way: the proposer's own is dropped
  from a pending proposal, and one person's count once. `log` keeps a commit's as they were.
- Saved names with no letter or digit, such as `★`, match like any others, so those made only of
  punctuation and symbols are all one person. Spelled as it was saved, such a name can still `approve`
  and `list --for` while a rule lists it, `withdraw` its proposal, and `diff --for` one that it signed.
- Anyone may commit an approved proposal. Nothing commits by itself, and nothing expires.
- A sign-off can't be taken back, and a proposal can't be edited. Its author can withdraw it.
- A script that fails can't be proposed, but one that matches no rows can.
- Becoming blocked, failing for another reason and working again each make a new revision. A blocked
  proposal can't be signed, and is in no conflict warning.
- Effects are net: a row that one script inserts and then deletes isn't shown, and doesn't touch its
  table.
- A table's columns, a row's key and a store's number of sign-offs never change.
- A table or a column is named with a-z, 0-9 and _, starting with a letter, and not `and`, `from`,
  `not`, `or`, `select`, `set` or `where`. A script may write names and keywords in any case.
- Text is compared by its bytes. It's printed with `\` doubled, and with `\u{…}` for a control
  character, an invisible, private or unassigned one, and any space but the plain one.
- A name or a title is one line, and has to have something in it that can be seen.
- A comment that would hide a line is reported before any other mistake in its script.
- Parentheses nest up to 200 deep.
- If the disk fails as a change is being confirmed, the command says that it may have been saved.
- STORE may be a symbolic link, but the three files in it may not.
