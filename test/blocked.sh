#!/bin/sh
# Blocks a large proposal again and again. Every command loads the checkpoint, so that mustn't grow.
set -eu
rows=100000

docket() { "$PROGRAM" db "$@"; }

same() {
  [ "$1" = "$2" ] || { echo "expected '$2', but got '$1'"; exit 1; }
}

is_still_small() {
  size=$(wc -c < db/checkpoint)
  [ "$size" -lt $((before + 10000)) ] || { echo "the checkpoint grew from $before to $size"; exit 1; }
}

docket init
docket create-table items id:int title:text cost:int
docket create-table minutes id:int
seq "$rows" | sed "s/.*/insert into items values (&, 'Item &', 10);/" | docket exec --by Dee
docket propose --by Ann --title Raise \
  'require (select count(*) from minutes) = 0; update items set cost = 20' > /dev/null
before=$(wc -c < db/checkpoint)

for _ in $(seq 40); do
  docket exec --by Dee 'insert into minutes values (1)' > /dev/null
  docket exec --by Dee 'delete from minutes' > /dev/null
  is_still_small
done

for revision in 1 41 79; do
  same "$(docket diff 1 --since "$revision" | sed 1d)" "no differences from revision $revision"
  same "$(docket diff 1 --since $((revision + 1)) | grep -c '^  + update')" "$rows"
done

docket withdraw 1 --by Ann
is_still_small
