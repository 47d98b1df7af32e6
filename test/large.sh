#!/bin/sh
# Takes a large table, a long script and many pending proposals through every command.
set -eu
rows=100000

docket() { "$PROGRAM" db "$@" > out; }

printed() {
  count=$(grep -c -- "$2" out) || true
  [ "$count" = "$1" ] || { echo "expected $1 lines with '$2', but got $count"; exit 1; }
}

docket init
docket create-table items id:int committee:int title:text cost:int
seq "$rows" | awk '{ printf "insert into items values (%d, %d, \047Item %d\047, 0);\n", $1, $1 % 50, $1 }' |
  docket exec --by Dee
printed 1 "commit 1: 100,000 rows"

# Each of these moves items to the committee that the next one empties.
for committee in $(seq 20); do
  docket propose --by Ann --title Move \
    "update items set committee = $committee + 1 where committee = $committee"
done
docket conflicts
printed 19 '^warning'

seq "$rows" | awk '{ print "update items set cost = 1 where id = " $1 ";" }' |
  docket propose --by Ann --title 'Price each item'
printed "$rows" 'cost 0 -> 1'
printed 0 '^warning'
docket approve 1 --revision 1 --by Bob
docket approve 21 --revision 1 --by Bob

docket exec --by Dee 'update items set committee = 1 where id = 50'
docket diff 1 --for Bob
printed 1 '^  [-+] '
docket show 1
printed $((rows / 50 + 1)) 'committee 1 -> 2'

docket hand-over 21 --to Cy --by Dee
printed 1 'ready to commit'
docket commit 21 --by Ann
printed 20 'its effects are the same'
docket withdraw 20 --by Ann
docket list
printed 19 '^proposal'
docket tables
printed 1 "(100,000 rows)"
docket rows items
printed "$rows" 'cost 1$'
docket log
printed 3 '^commit'
printed 1 '^  handed to Cy by Dee'

# A rule with a long list recounts every proposal, and then lets one through.
{ echo "protect items by 2 of 'Bob'"; seq "$rows" | sed "s/.*/, 'Clerk &'/"; } | docket exec --by Dee
printed 19 '^recounted .* of 2 for items'
docket list --for "clerk $rows"
printed 19 '^proposal'
docket approve 2 --revision 1 --by Bob
docket approve 2 --revision 1 --by "clerk $rows"
printed 1 'ready to commit'
docket commit 2 --by Ann
printed 1 '^commit 5: 2,000 rows'
