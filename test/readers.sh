#!/bin/sh
# Commits while so many people read a large store that one of them is always loading it.
set -eu

"$PROGRAM" db init
"$PROGRAM" db create-table items id:int
seq 300000 | awk '{ print "insert into items values (" $1 ");" }' | "$PROGRAM" db exec --by Dee

deadline=$(($(date +%s) + 30))
is_in_time() { [ "$(date +%s)" -lt "$deadline" ]; }

for _ in $(seq 16); do
  while [ ! -e written ] && is_in_time; do "$PROGRAM" db list || touch failed; done &
done
sleep 1
for id in 1 2 3; do "$PROGRAM" db exec --by Dee "delete from items where id = $id"; done
touch written
wait

is_in_time || { echo "the commits had to wait until the readers stopped"; exit 1; }
[ ! -e failed ] || { echo "a reader failed"; exit 1; }
