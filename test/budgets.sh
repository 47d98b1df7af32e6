#!/bin/sh
# Edits one of 100,000 items while many small proposals wait, each of which reads the whole table. No
# command may compute for more than 10 s.
set -eu
. "$(dirname "$0")/helpers.sh"

cpu_seconds=10
item="&, 'Item &', 10"

# Proposes the script for each of 300 items. In it, & stands for the item's number.
try() {
  new_store id:int title:text cost:int
  add_items 1 300 "$item"
  seq 300 | sed "s/.*/$1/" | while read -r script; do
    capture propose --by Ann --title Raise "$script"
  done
  add_items 301 100000 "$item"

  for edit in "title = 'x'" 'cost = 11'; do
    capture exec --by Dee "update items set $edit where id = 99999"
    printed 300 'its effects are the same'
    printed 0 '^warning'
  done
  capture conflicts
  printed 0 '^warning'
}

raise='update items set cost = 20'
try "$raise where id = &; require (select sum(cost) from items) <= 100000000"
own_cost='(select cost from items where id = &)'
try "$raise where id = &; require (select count(*) from items where cost >= $own_cost) < 500"
try "require (select sum(cost) from items where id <> &) > 0; $raise where title = 'Item &'"
