#!/bin/sh
# Commits while so many proposals overlap that their warnings take many seconds to find.
set -eu
. "$(dirname "$0")/helpers.sh"

new_store id:int cost:int
for _ in $(seq 150); do
  docket propose --by Ann --title Raise 'update items set cost = cost + 1' > /dev/null
done

inserts 1 2000 '&, 10' > script
mkfifo pipe
"$PROGRAM" db exec --by Dee < script > pipe &  # With `docket`, $! would be a shell around it.
writer=$!

# The clerk gives up after the first line. It has to have come before the search for warnings ended.
{ read -r first; kill "$writer"; cat > rest; } < pipe
wait "$writer" || true
[ "$first" = 'commit 1: 2,000 rows' ] || fail "the first line was '$first'"
if grep -q '^warning' rest; then fail "the first line waited for the warnings"; fi
docket tables | grep -q '(2,000 rows)'
