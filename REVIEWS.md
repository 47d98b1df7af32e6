# Reviews

## 2027-01-08, at cc74908

Two bugs, both of time or memory on a large store. I saw no wrong preview, commit, sign-off count or
warning.

### What I tried
- 200 random histories of 100 commands on the built program, against a model of my own that ran the
  scripts in SQLite. They had rules, hand-overs, blocked proposals and deleted checkpoints. `list`,
  `list --for`, `diff`, `conflicts`, `rows` and the effects in `show` always agreed, and each new
  conflict was warned of by the command that caused it.
- Odd names and arguments, the ends of 64 bits, and text that looks like a comment or an option.
- Each file cut short, emptied, removed, linked and replaced by an older one. 40 writers at once, half
  through a link to the folder. 62 commits killed as they ran. `rows` piped into `exec`.
- Four earlier builds. Their stores read the same in this one, and none got past a rule or a hand-over.
- Tables of 100,000 and a million rows, with long scripts, many proposals and many revisions.

### Bugs
Both start from this store, with ROWS as given below.

    docket s init
    docket s create-table items id:int committee:int title:text status:text
    docket s create-table minutes id:int note:text
    seq $ROWS |
      awk '{ printf "insert into items values (%d,%d,\047Item %d\047,\047open\047);\n", $1, $1 % 500, $1 }' |
      docket s exec --by Dee

**1. Each time that a large proposal is blocked and works again, every command needs more memory and
time. Withdrawing the proposal doesn't give them back.**

    docket s propose --by Ann --title Move "require (select count(*) from minutes where note = 'in session') = 0; update items set committee = 999 where status = 'open'"
    for i in $(seq $TIMES); do
      docket s exec --by Dee "insert into minutes values (1, 'in session')"
      docket s exec --by Dee "delete from minutes where id = 1"
    done
    docket s list
    docket s withdraw 1 --by Ann
    docket s list

The right answer: after the loop, the rows and the preview are just what they were, so `list` should
cost about what it did. A pending proposal "holds up nobody's work" (NOTES.md, rule 5). With nothing
pending, it should cost what the tables do, which README.md puts at 0.3 s and 200 MB for a million
rows. README.md warns only that the journal grows, and says that most commands read just its end.

What `list` took:

| ROWS | TIMES | Before the loop | After it | After `withdraw`, with nothing pending |
|-|-|-|-|-|
| 100,000 | 40 | 0.06 s, 51 MB | 2.3 s, 2.5 GB | 2.4 s, 2.5 GB |
| 1,000,000 | 12 | 0.4 s, 483 MB | 8.4 s, 7.5 GB | 7.8 s, 7.5 GB |

On the smaller store it grew steadily, by about 60 MB a time. An unrelated one-row `exec` cost as much
as `list`, and so did each of five more after the withdrawal. Deleting `checkpoint` and then making a
commit brought `list` down to 0.02 s and 24 MB, but that commit itself needed 2.7 GB.

**2. An import that numbers its rows by `count(*)` takes minutes.** With ROWS at 1,000,000:

    seq 20000 | sed "s/.*/insert into items values ((select count(*) from items) + 1, 1, 'New', 'open');/" |
      docket s exec --by Dee

The right answer is `commit 2: 20,000 rows` within seconds. Scripts have no `max` and no automatic key,
so this is the plain way to take the next number, and the query has no condition to test. The same
rows with their keys written out took 0.3 s.

The program gave that answer after 204 s, and a writer holds the lock while it runs. With ROWS at
100,000 it took 12 s.

### For the owner to decide
I saw each of these. README.md or NOTES.md names the first six.
1. Anyone can hand a proposal to themselves and withdraw it, even one that's ready. Afterwards no
   command says who did: `show` refuses a withdrawn proposal, and `log` leaves it out.
2. Handing a ready proposal to its one signer takes it back to `0 of 1 sign-offs`, though the ticket
   says that it keeps its sign-offs. The clerk who proposed it can't make up the loss.
3. An approval to move item 1 survives a change of its title, and one commit that deletes it and
   inserts a different item 1. The move then commits, on an item that the approver may not recognize.
4. Anyone can run `protect t by 1 of 'Nobody'` on an unprotected table. A misspelled name does the
   same: nothing changes that table again until someone signs under that name.
5. Ann can approve her own proposal as "Аnn" with a Cyrillic А, or as "Ann" followed by U+2800 (a blank
   Braille cell) or U+FFF9. A name of just U+2800 is accepted too. `show` prints these unescaped.
6. With a byte damaged early in the journal, `commit` still succeeds, and only `log` complains. The
   checkpoint is then the only readable copy, and the store won't open once it's deleted.
7. If `head` alone is restored from a copy that's no older than the checkpoint, later commits vanish
   with no warning, and the next change cuts them out of the journal.
8. A copy made with hard links (`cp -al`) shares the journal. Writing to the store and then to the
   copy leaves the store damaged.
9. A script that's cut short on standard input runs if it still parses. `delete from t where id = 12;`
   cut after `t` deleted every row.
10. Proposals that overlap make a commit slow, even one that changes none of their effects. With 20
    that each update all of a million rows, editing one title took 40 s and 18 GB. README.md gives
    30 s and 1.5 GB for the slowest command that was measured.

"How it works" in README.md, and rule 13 in NOTES.md, say that no earlier version opens or changes a
store with a protected table. The version just before this one does, and obeys the rule.

## 2027-01-08, a second review, at 6f2d1e3

Three more bugs in the same code: one loses data, and two take minutes. I saw no wrong preview or
sign-off count. I didn't repeat the first review's trials.

### What I tried
- Replacing the whole folder, or the link to it, during a command. A store inside a store, odd paths,
  another store's checkpoint, and closed standard streams.
- An I/O error, a full disk and a kill at each system call of `commit`, `exec` and `hand-over`, from
  opening the store to printing. In all 1,197 runs the change was whole or absent, the command never
  said otherwise, and the store took the next change.
- Near misses of the grammar, columns named `count` and `sum`, queries 200 deep, repeated options and
  missing values, and names in several alphabets.
- A journal of 4.5 GB, a cell of 100 MB, 20,000 columns, keys with a long part in common, 3,000 small
  proposals, many proposals with one `require`, and long conditions.

### Bugs
Each starts in an empty folder, with this function.

    make_store() {
      docket $1 init
      docket $1 create-table items id:int committee:int title:text cost:int
      seq $2 |
        awk '{ printf "insert into items values (%d,%d,\047Item %d\047,10);\n", $1, $1 % 500, $1 }' |
        docket $1 exec --by Dee
    }

**1. If another store takes STORE's place while a command is writing, the command destroys that
store's commits, and reports success.** `slow.sql` just keeps `exec` busy for a few seconds. Both cases
happened on every try.

    seq 3000 | sed "s/.*/update items set cost = 3 where title = 'Item &';/" > slow.sql

    make_store trial 100000; make_store real 200000; ln -s trial current
    docket current exec --by Dee < slow.sql &
    sleep 1; ln -sfn real current; wait
    docket real tables

The right answer: Dee's commit goes whole into one of the stores, or is refused. Either way `real`
keeps its 200,000 rows. Nobody touched a file in either folder.

The program printed `commit 2: 3,000 rows` and exited with 0, but `trial` has no such commit. The
journal of `real` was cut from 21 MB to 11 MB. `tables` says that its head is damaged and `log` that
its journal is, and deleting `checkpoint` doesn't get it to open.

If the other store is a copy, as when a backup is put back, the loss is silent:

    make_store s 100000; cp -r s backup
    docket s exec --by Dee < slow.sql &
    sleep 1; mv s old; mv backup s
    docket s exec --by Eve "insert into items values (0, 1, 'New', 5); protect items by 1 of 'Bob'"
    wait; docket s tables; docket s log

The right answer: Eve's commit began after the move and was reported as done, so it lasts, and `items`
then changes only with Bob's sign-off (NOTES.md, rules 7 and 11).

The program told Eve `commit 2: 1 row`, and then Dee `commit 2: 3,000 rows`. Eve's row and rule are
gone, her commit is in neither folder's log, and no command reports damage.

**2. With many one-row proposals that each check a budget, a one-row commit takes minutes.**

    make_store s 1000000
    for i in $(seq 150); do
      docket s propose --by Ann --title "Raise $i" \
        "update items set cost = 20 where id = $i; require (select sum(cost) from items) <= 100000000"
    done
    docket s exec --by Dee "update items set title = 'x' where id = 99999"

The right answer is `commit 2: 1 row`, with no warnings, within seconds. No script reads a title, no
two change the same row, and the budget is far off. README.md's slowest command took 30 s. Unlike
those in item 10 above, these proposals are small, and like the ones in test/run.sh.

The program gave that answer after 558 s. With 100,000 rows, it took 9 s for 100 proposals, 37 s for
200 and 86 s for 300, where `conflicts` took 85 s too. The commit is saved in the first seconds, and
other writers go on, but nothing is printed until the end. So a clerk who gives up and retries commits
twice: two runs of `set cost = cost + 5`, each stopped after 5 s of silence, took a cost from 10 to 20.

**3. A pending proposal that lists its items by key holds up every writer for minutes.**

    make_store s 1000000
    { echo "update items set cost = 2 where id = 1"; seq 2 20000 | sed 's/.*/or id = &/'; } |
      docket s propose --by Ann --title T
    docket s exec --by Dee "update items set title = 'x' where id = 9" &
    sleep 1; docket s create-table other id:int

The right answer: each takes seconds at most. Scripts have no `in`, so `or` is the plain way to list
items, and a pending proposal "holds up nobody's work" (NOTES.md, rule 5). Written as 20,000
statements, the same change took 0.4 s to propose, and Dee's `exec` took 0.3 s.

`propose` took 203 s and `exec` 195 s. `create-table` waited for the lock until `exec` had finished.

### For the owner to decide
I saw each of these. NOTES.md names the first two.
1. Three ready proposals that each add 40 under a budget of 100 get no warning from `approve` or
   `conflicts`. The first warning comes once one has committed, too late to choose the other two.
2. `O'Brien` can approve and commit her own proposal as `O’Brien`, which a word processor may type for
   her. `Νίκος` and `ΝΙΚΟΣ`, its usual form in capitals, are two people as well.
3. A repeated option silently takes its last value. `approve 1 --revision 1 --by Bob --by Cy` signs
   for Cy alone.
4. Nothing says how to back up a store that's in use. A copy that takes `journal` before a commit and
   `head` after it won't open.
5. A checkpoint from another store, or one left behind when a backup is put back, is reported as
   damage to `journal` or `head`. Those files are sound, and it's the checkpoint that has to go.
