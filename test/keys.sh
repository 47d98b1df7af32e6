#!/bin/sh
# Lists 20,000 of a million items in one condition. No command may compute for more than 5 s.
set -eu
. "$(dirname "$0")/helpers.sh"

# In the row, & stands for its number. Filling the table isn't timed.
make_store() {
  cpu_seconds=
  new_store "$1" title:text cost:int
  add_items 1 1000000 "$2"
  cpu_seconds=5
  proposal=0
}

any_of() { seq 20000 | sed "s/.*/$1/; 1!s/^/or /"; }

# Proposes to change the items that meet the first condition, and edits one that meets the second.
try() {
  proposal=$((proposal + 1))
  echo "update items set cost = 2 where $1" | capture propose --by Ann --title Cut
  printed 20000 'cost 10 -> 2'
  capture exec --by Dee "update items set title = 'Edit $proposal' where $2"
  printed 1 '^reran'
  capture withdraw "$proposal" --by Ann
}

make_store id:int "&, 'Item &', 10"
try "$(any_of 'id = &')" 'id = 9'
try "($(any_of 'id = &')) and cost = 10" 'id = 9'
try "cost = 10 and ($(any_of '& = id'))" 'id = 9'
try "$(any_of 'id = &') or cost > 10" 'id = 9'
try "$(any_of '(id = & or id = -&)')" 'id = 9'
try "$(any_of "title = 'Item 9&'")" 'id = 99'

make_store id:text "'Key &', 'Item &', 10"
try "$(any_of "id = 'Key &'")" "id = 'Key 9'"
try "($(any_of "id = 'Key &'")) and cost = 10" "id = 'Key 9'"
