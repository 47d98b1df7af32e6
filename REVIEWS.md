# Reviews

## 2027-01-08, at cc74908

Two bugs, both of time or memory on a large store. I saw no wrong preview, commit, sign-off count or
warning.

### What I tried
- 200 random histories of 100 commands on the built program, against a model of my own that ran the
  scripts in SQLite. They had rules, hand-overs, blocked proposals and deleted checkpoints. `list`,
  `list --for`, `diff`, `conflicts`, `rows` and the effects in `show` always agreed, and each new
  conflict was warned of by the command that caused it.
- Odd names and arguments, the ends of 64 bits, and text that looks like a comment or an option.
- Each file cut short, emptied, removed, linked and replaced by an older one. 40 writers at once, half
  through a link to the folder. 62 commits killed as they ran. `rows` piped into `exec`.
- Four earlier builds. Their stores read the same in this one, and none got past a rule or a hand-over.
- Tables of 100,000 and a million rows, with long scripts, many proposals and many revisions.

### Bugs
Both start from this store, with ROWS as given below.

    docket s init
    docket s create-table items id:int committee:int title:text status:text
    docket s create-table minutes id:int note:text
    seq $ROWS |
      awk '{ printf "insert into items values (%d,%d,\047Item %d\047,\047open\047);\n", $1, $1 % 500, $1 }' |
      docket s exec --by Dee

**1. Each time that a large proposal is blocked and works again, every command needs more memory and
time. Withdrawing the proposal doesn't give them back.**

    docket s propose --by Ann --title Move "require (select count(*) from minutes where note = 'in session') = 0; update items set committee = 999 where status = 'open'"
    for i in $(seq $TIMES); do
      docket s exec --by Dee "insert into minutes values (1, 'in session')"
      docket s exec --by Dee "delete from minutes where id = 1"
    done
    docket s list
    docket s withdraw 1 --by Ann
    docket s list

The right answer: after the loop, the rows and the preview are just what they were, so `list` should
cost about what it did. A pending proposal "holds up nobody's work" (NOTES.md, rule 5). With nothing
pending, it should cost what the tables do, which README.md puts at 0.3 s and 200 MB for a million
rows. README.md warns only that the journal grows, and says that most commands read just its end.

What `list` took:

| ROWS | TIMES | Before the loop | After it | After `withdraw`, with nothing pending |
|-|-|-|-|-|
| 100,000 | 40 | 0.06 s, 51 MB | 2.3 s, 2.5 GB | 2.4 s, 2.5 GB |
| 1,000,000 | 12 | 0.4 s, 483 MB | 8.4 s, 7.5 GB | 7.8 s, 7.5 GB |

On the smaller store it grew steadily, by about 60 MB a time. An unrelated one-row `exec` cost as much
as `list`, and so did each of five more after the withdrawal. Deleting `checkpoint` and then making a
commit brought `list` down to 0.02 s and 24 MB, but that commit itself needed 2.7 GB.

**2. An import that numbers its rows by `count(*)` takes minutes.** With ROWS at 1,000,000:

    seq 20000 | sed "s/.*/insert into items values ((select count(*) from items) + 1, 1, 'New', 'open');/" |
      docket s exec --by Dee

The right answer is `commit 2: 20,000 rows` within seconds. Scripts have no `max` and no automatic key,
so this is the plain way to take the next number, and the query has no condition to test. The same
rows with their keys written out took 0.3 s.

The program gave that answer after 204 s, and a writer holds the lock while it runs. With ROWS at
100,000 it took 12 s.

### For the owner to decide
I saw each of these. README.md or NOTES.md names the first six.
1. Anyone can hand a proposal to themselves and withdraw it, even one that's ready. Afterwards no
   command says who did: `show` refuses a withdrawn proposal, and `log` leaves it out.
2. Handing a ready proposal to its one signer takes it back to `0 of 1 sign-offs`, though the ticket
   says that it keeps its sign-offs. The clerk who proposed it can't make up the loss.
3. An approval to move item 1 survives a change of its title, and one commit that deletes it and
   inserts a different item 1. The move then commits, on an item that the approver may not recognize.
4. Anyone can run `protect t by 1 of 'Nobody'` on an unprotected table. A misspelled name does the
   same: nothing changes that table again until someone signs under that name.
5. Ann can approve her own proposal as "Аnn" with a Cyrillic А, or as "Ann" followed by U+2800 (a blank
   Braille cell) or U+FFF9. A name of just U+2800 is accepted too. `show` prints these unescaped.
6. With a byte damaged early in the journal, `commit` still succeeds, and only `log` complains. The
   checkpoint is then the only readable copy, and the store won't open once it's deleted.
7. If `head` alone is restored from a copy that's no older than the checkpoint, later commits vanish
   with no warning, and the next change cuts them out of the journal.
8. A copy made with hard links (`cp -al`) shares the journal. Writing to the store and then to the
   copy leaves the store damaged.
9. A script that's cut short on standard input runs if it still parses. `delete from t where id = 12;`
   cut after `t` deleted every row.
10. Proposals that overlap make a commit slow, even one that changes none of their effects. With 20
    that each update all of a million rows, editing one title took 40 s and 18 GB. README.md gives
    30 s and 1.5 GB for the slowest command that was measured.

"How it works" in README.md, and rule 13 in NOTES.md, say that no earlier version opens or changes a
store with a protected table. The version just before this one does, and obeys the rule.
