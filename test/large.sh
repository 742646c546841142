#!/bin/sh
# Prints drawings that are far longer, busier and wider than any exercise, and counts their arrows.
set -e

check() {
  "$PROGRAM" "$1.ladder" --print > "$1.txt"
  found=$(grep -c -- '->|' "$1.txt")
  [ "$found" = "$2" ] || { echo "$1: $found arrows arrive, not $2"; exit 1; }
}

seq 25000 | sed 's/.*/a sends x to b\nb replies\nreply is lost\na waits for reply, timeout 8/' > long.ladder
check long 25000

seq 25000 | sed 's/.*/b sends GET& to p, after 1/' > proxy.ladder
seq 25000 | sed 's/.*/p sends fetch to o\no replies\np answers GET& with copy/' >> proxy.ladder
check proxy 50000

seq 25000 | sed 's/.*/a sends x to s\nb sends x to s\ns replies to a\ns answers x with y to b/' > named.ladder
check named 50000

# Each resend depends on the one before, whose loss is written below it.
echo "a sends x0 to b" > resends.ladder
seq 50000 | awk '{ print "when ack arrives or timeout 6, a sends x" $1 " to b\nx" $1 - 1 " is lost" }' >> resends.ladder
check resends 1

# Each resend would take over its own loss and is flagged, but the wait above it still times out.
seq 25000 | sed 's/.*/a sends x to b\na waits for ack, timeout 3\nwhen ack arrives or timeout 6, a resends x to b\nx is lost/' > circular.ladder
status=0
"$PROGRAM" circular.ladder --print > circular.txt 2> circular.flags || status=$?
found="$status $(grep -c -- '\*- timeout' circular.txt) $(grep -c '' circular.flags)"
[ "$found" = "1 25000 25000" ] || { echo "circular: exit code, timeouts and flags are $found"; exit 1; }

# Each ack comes after one wait has run out, and ends the next.
seq 20000 | sed 's/.*/a sends x to b\nb replies with ack, takes 5\na waits for ack, timeout 2\na resends x to b\na waits for ack, timeout 6\nx is lost/' > late.ladder
check late 20000
[ "$(grep -c -- '\*- timeout' late.txt)" = 20000 ] || { echo "late: not one timeout a round"; exit 1; }

# Each round takes three of its 99 tries, and two of those arrive.
seq 25000 | sed 's/.*/a sends x to b, retry every 4, tries 99\nb replies with ack\nack is lost\ncopy 2 of x is lost/' > copies.ladder
check copies 50000

seq 1000 | sed 's/.*/a sends x to b, retry every 1, tries 99\nb replies\nevery copy of reply is lost\na times out after 100/' > hopeless.ladder
check hopeless 99000

# As in late.ladder, but it's a delay below the waits that makes each ack late.
seq 16000 | sed 's/.*/a sends x to b\nb replies with ack\na waits for ack, timeout 2\na resends x to b, lost\na waits for ack, timeout 6\nack is delayed by 4/' > delayed.ladder
check delayed 16000
[ "$(grep -c -- '\*- timeout' delayed.txt)" = 16000 ] || { echo "delayed: not one timeout a round"; exit 1; }

# Each round's second copy overtakes its first.
seq 33000 | sed 's/.*/a sends x to b, retry every 4, tries 99\nb replies with ack\nx is delayed by 9/' > overtaken.ladder
check overtaken 66000

# One message has all the delays, and a wait's timer depends on them.
printf 'a sends x to b, retry every 1, tries 99\nb waits for x, timeout 2\nb sends y to a, lost\nb waits for x, timeout 2\n' > queued.ladder
seq 100000 | sed 's/.*/every copy of x is delayed by &/' >> queued.ladder
check queued 99

seq 2000 | sed 's/.*/at &, a sends x& to b, takes 5000/' > busy.ladder
check busy 2000

seq 500 | awk '{ print "m" $1 " sends x to m" $1 + 1 }' > wide.ladder
check wide 500
