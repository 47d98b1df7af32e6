#!/bin/sh
# Blocks a large proposal again and again. Every command loads the checkpoint, so that mustn't grow.
set -eu
. "$(dirname "$0")/helpers.sh"

rows=100000

is_still_small() {
  size=$(wc -c < db/checkpoint)
  [ "$size" -lt $((before + 10000)) ] || fail "the checkpoint grew from $before to $size"
}

new_store id:int title:text cost:int
docket create-table minutes id:int
add_items 1 "$rows" "&, 'Item &', 10"
docket propose --by Ann --title Raise \
  'require (select count(*) from minutes) = 0; update items set cost = 20' > /dev/null
before=$(wc -c < db/checkpoint)

for _ in $(seq 40); do
  docket exec --by Dee 'insert into minutes values (1)' > /dev/null
  docket exec --by Dee 'delete from minutes' > /dev/null
  is_still_small
done

for revision in 1 41 79; do
  same "$(docket diff 1 --since "$revision" | sed 1d)" "no differences from revision $revision"
  same "$(docket diff 1 --since $((revision + 1)) | grep -c '^  + update')" "$rows"
done

docket withdraw 1 --by Ann
is_still_small
