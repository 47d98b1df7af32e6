#!/bin/sh
# Lists 20,000 of a million items in one condition. No command may compute for more than 5 s.
set -eu

docket() { (ulimit -t 5; exec "$PROGRAM" db "$@" > out); }

printed() {
  count=$(grep -c -- "$2" out) || true
  [ "$count" = "$1" ] || { echo "expected $1 lines with '$2', but got $count"; exit 1; }
}

# In the row, & stands for its number.
make_store() {
  rm -rf db
  "$PROGRAM" db init
  "$PROGRAM" db create-table items "$1" title:text cost:int
  seq 1000000 | sed "s/.*/insert into items values ($2);/" | "$PROGRAM" db exec --by Dee
  proposal=0
}

any_of() { seq 20000 | sed "s/.*/$1/; 1!s/^/or /"; }

# Proposes to change the items that meet the first condition, and edits one that meets the second.
try() {
  proposal=$((proposal + 1))
  echo "update items set cost = 2 where $1" | docket propose --by Ann --title Cut
  printed 20000 'cost 10 -> 2'
  docket exec --by Dee "update items set title = 'Edit $proposal' where $2"
  printed 1 '^reran'
  docket withdraw "$proposal" --by Ann
}

make_store id:int "&, 'Item &', 10"
try "$(any_of 'id = &')" 'id = 9'
try "($(any_of 'id = &')) and cost = 10" 'id = 9'
try "cost = 10 and ($(any_of '& = id'))" 'id = 9'
try "$(any_of 'id = &') or cost > 10" 'id = 9'
try "$(any_of '(id = & or id = -&)')" 'id = 9'
try "$(any_of "title = 'Item 9&'")" 'id = 99'

make_store id:text "'Key &', 'Item &', 10"
try "$(any_of "id = 'Key &'")" "id = 'Key 9'"
try "($(any_of "id = 'Key &'")) and cost = 10" "id = 'Key 9'"
