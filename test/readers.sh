#!/bin/sh
# Commits while so many people read a large store that one of them is always loading it.
set -eu
. "$(dirname "$0")/helpers.sh"

new_store id:int
add_items 1 300000 '&'

deadline=$(($(date +%s) + 30))
is_in_time() { [ "$(date +%s)" -lt "$deadline" ]; }

for _ in $(seq 16); do
  while [ ! -e written ] && is_in_time; do docket list || touch failed; done &
done
sleep 1
for id in 1 2 3; do docket exec --by Dee "delete from items where id = $id"; done
touch written
wait

is_in_time || fail "the commits had to wait until the readers stopped"
[ ! -e failed ] || fail "a reader failed"
