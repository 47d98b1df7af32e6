#!/bin/sh
# Closes items one commit at a time while a proposal to move them all waits.
set -eu
. "$(dirname "$0")/helpers.sh"

close_items() {
  rows=$1
  commits=$2

  new_store id:int committee:text status:text
  add_items 1 "$rows" "&, 'parks', 'open'"
  docket propose --by Ann --title Move \
    "update items set committee = 'roads' where status = 'open'" > /dev/null

  before=$(wc -c < db/journal)
  for id in $(seq "$commits"); do
    docket exec --by Dee "update items set status = 'closed' where id = $id" > /dev/null
  done
  added=$(($(wc -c < db/journal) - before))
  [ "$added" -lt 1000000 ] || fail "$commits commits added $added bytes"

  { docket show 1; docket diff 1 --since 1; } > shown
  same "$(grep -c '^  update' shown)" $((rows - commits))
  same "$(grep -c '^  - update' shown)" "$commits"
  rm db/checkpoint
  { docket show 1; docket diff 1 --since 1; } | cmp - shown
}

close_items 2000 500
close_items 100000 40
