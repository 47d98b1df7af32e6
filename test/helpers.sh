# What the scripts in this folder share. They run the built program, $PROGRAM, on the store `db`.

# If a script sets this, no command may compute for longer.
cpu_seconds=

docket() (
  if [ -n "$cpu_seconds" ]; then ulimit -t "$cpu_seconds"; fi
  exec "$PROGRAM" db "$@"
)

fail() { echo "$1"; exit 1; }

# same FOUND EXPECTED
same() { [ "$1" = "$2" ] || fail "expected '$2', but got '$1'"; }

# Runs a command, and keeps its output for `printed`.
capture() { docket "$@" > out; }

# printed COUNT PATTERN
printed() {
  count=$(grep -c -- "$2" out) || true
  [ "$count" = "$1" ] || fail "expected $1 lines with '$2', but got $count"
}

# Starts again with one empty table, `items`, which has these columns.
new_store() {
  rm -rf db
  docket init
  docket create-table items "$@"
}

# inserts FIRST LAST ROW prints a script that adds those items. In ROW, & is the item's number.
inserts() { seq "$1" "$2" | sed "s/.*/insert into items values ($3);/"; }

# add_items FIRST LAST ROW commits that script.
add_items() { inserts "$@" | docket exec --by Dee; }
