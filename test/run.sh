#!/bin/sh
# Runs the built program, $PROGRAM, on real files, with many clerks at work at once.
set -eu
. "$(dirname "$0")/helpers.sh"

new_store id:int cost:int
echo 'insert into items values (1, 0)' | docket exec --by Dee

for clerk in $(seq 20); do
  docket exec --by "Clerk $clerk" 'update items set cost = cost + 1' &
done
wait
same "$(docket rows items)" 'items 1: cost 20'

# Two approved proposals fit the budget apart but not together, and four clerks race to commit them.
docket exec --by Dee 'insert into items values (2, 20)'
for id in 1 2; do
  docket propose --by Ann --title Raise \
    "update items set cost = 70 where id = $id; require (select sum(cost) from items) <= 100"
  docket approve "$id" --revision 1 --by Bob
done
for id in 1 2 1 2; do
  { code=0; docket commit "$id" --by Ann || code=$?; echo "$code" >> codes; } &
done
wait
same "$(sort codes | tr -d '\n')" 0111
same "$(docket rows items | grep -c 'cost 70')" 1
same "$(docket list | grep -c blocked)" 1

# A command whose output can't be written says so, and is still carried out.
if [ -w /dev/full ]; then
  code=0
  docket exec --by Dee 'delete from items' > /dev/full || code=$?
  same "$code" 4
  same "$(docket rows items)" ''
fi
