#!/bin/sh
# Takes a large table, a long script and many pending proposals through every command.
set -eu
. "$(dirname "$0")/helpers.sh"

rows=100000

new_store id:int committee:int title:text cost:int
inserts 1 "$rows" "&, COMMITTEE, 'Item &', 0" | awk '{ sub(/COMMITTEE/, NR % 50); print }' |
  capture exec --by Dee
printed 1 "commit 1: 100,000 rows"

# Each of these moves items to the committee that the next one empties.
for committee in $(seq 20); do
  capture propose --by Ann --title Move \
    "update items set committee = $committee + 1 where committee = $committee"
done
capture conflicts
printed 19 '^warning'

seq "$rows" | awk '{ print "update items set cost = 1 where id = " $1 ";" }' |
  capture propose --by Ann --title 'Price each item'
printed "$rows" 'cost 0 -> 1'
printed 0 '^warning'
capture approve 1 --revision 1 --by Bob
capture approve 21 --revision 1 --by Bob

capture exec --by Dee 'update items set committee = 1 where id = 50'
capture diff 1 --for Bob
printed 1 '^  [-+] '
capture show 1
printed $((rows / 50 + 1)) 'committee 1 -> 2'

capture hand-over 21 --to Cy --by Dee
printed 1 'ready to commit'
capture commit 21 --by Ann
printed 20 'its effects are the same'
capture withdraw 20 --by Ann
capture list
printed 19 '^proposal'
capture tables
printed 1 "(100,000 rows)"
capture rows items
printed "$rows" 'cost 1$'
capture log
printed 3 '^commit'
printed 1 '^  handed to Cy by Dee'

# A rule with a long list recounts every proposal, and then lets one through.
{ echo "protect items by 2 of 'Bob'"; seq "$rows" | sed "s/.*/, 'Clerk &'/"; } | capture exec --by Dee
printed 19 '^recounted .* of 2 for items'
capture list --for "clerk $rows"
printed 19 '^proposal'
capture approve 2 --revision 1 --by Bob
capture approve 2 --revision 1 --by "clerk $rows"
printed 1 'ready to commit'
capture commit 2 --by Ann
printed 1 '^commit 5: 2,000 rows'
