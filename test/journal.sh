#!/bin/sh
# Closes items one commit at a time while a proposal to move them all waits.
set -eu

docket() { "$PROGRAM" db "$@"; }

same() {
  [ "$1" = "$2" ] || { echo "expected '$2', but got '$1'"; exit 1; }
}

close_items() {
  rows=$1
  commits=$2

  rm -rf db
  docket init
  docket create-table items id:int committee:text status:text
  seq "$rows" | awk '{ print "insert into items values (" $1 ", \047parks\047, \047open\047);" }' |
    docket exec --by Dee
  docket propose --by Ann --title Move \
    "update items set committee = 'roads' where status = 'open'" > /dev/null

  before=$(wc -c < db/journal)
  for id in $(seq "$commits"); do
    docket exec --by Dee "update items set status = 'closed' where id = $id" > /dev/null
  done
  added=$(($(wc -c < db/journal) - before))
  [ "$added" -lt 1000000 ] || { echo "$commits commits added $added bytes"; exit 1; }

  { docket show 1; docket diff 1 --since 1; } > shown
  same "$(grep -c '^  update' shown)" $((rows - commits))
  same "$(grep -c '^  - update' shown)" "$commits"
  rm db/checkpoint
  { docket show 1; docket diff 1 --since 1; } | cmp - shown
}

close_items 2000 500
close_items 100000 40
