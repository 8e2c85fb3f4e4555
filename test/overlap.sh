#!/bin/sh
# Starts twenty real runs of the restart example at once, in a folder with no save.
set -eu

work=$(mktemp -d)
trap 'rm -rf "$work"' EXIT
stet build demo/restart.stet --dev -o "$work/restart"
cd "$work"

for n in $(seq 20); do
  (./restart || echo "run $n failed" >&2) >"out.$n" 2>"errors.$n" &
done
wait

tickets=$(sed 's/.* //' out.* | sort -n)
[ "$(echo "$tickets" | cut -d- -f1)" = "$(seq 0 19)" ] || { echo "they printed" $tickets; exit 1; }

# A ticket that isn't in the save has its report dropped, with a message.
./restart $tickets 2>errors.last
! grep . errors.*
