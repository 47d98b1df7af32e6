#!/bin/sh
# Commits while so many proposals overlap that their warnings take many seconds to find.
set -eu

docket() { "$PROGRAM" db "$@"; }

docket init
docket create-table items id:int cost:int
for _ in $(seq 150); do
  docket propose --by Ann --title Raise 'update items set cost = cost + 1' > /dev/null
done

seq 2000 | sed 's/.*/insert into items values (&, 10);/' > script
mkfifo pipe
"$PROGRAM" db exec --by Dee < script > pipe &
writer=$!

# The clerk gives up after the first line. It has to have come before the search for warnings ended.
{ read -r first; kill "$writer"; cat > rest; } < pipe
wait "$writer" || true
[ "$first" = 'commit 1: 2,000 rows' ] || { echo "the first line was '$first'"; exit 1; }
if grep -q '^warning' rest; then echo "the first line waited for the warnings"; exit 1; fi
docket tables | grep -q '(2,000 rows)'
