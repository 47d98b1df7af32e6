#!/bin/sh
# Runs the built program, $PROGRAM, on real files, with many clerks at work at once.
set -eu

docket() { "$PROGRAM" db "$@"; }

same() {
  [ "$1" = "$2" ] || { echo "expected '$2', but got '$1'"; exit 1; }
}

docket init
docket create-table items id:int cost:int
echo 'insert into items values (1, 0)' | docket exec --by Dee

for clerk in $(seq 20); do
  docket exec --by "Clerk $clerk" 'update items set cost = cost + 1' &
done
wait
same "$(docket rows items)" 'items 1: cost 20'
