#!/bin/bash
# Has a planner open flights until the built server refuses one. The line still has to finish
# flights, and closing them has to make room for more. The test runner sets PROGRAM and PORT.
source "$(dirname "$0")/common/server.sh"
export STET_MEMORY=100M

carts=$(printf ' C%d:Y:28' $(seq 0 14))
opened=0
open_until_refused() {
  while true; do
    printf -v flight 'F%04d' "$opened"
    ask 3 "PLAN $flight 1 north 2027-01-08T14:00:00Z CARTS$carts MEALS Y:beef:210 Y:veg:210"
    [ "$reply" = OK ] || break
    opened=$((opened + 1))
  done
}

start_server
open_until_refused
[ "$opened" -ge 500 ] || { echo "only $opened flights were accepted"; exit 1; }
at_first=$opened
for number in $(seq 0 19); do
  if [ "$number" = 10 ]; then crash_server; fi
  printf -v flight 'F%04d' "$number"
  reply=
  until [ "$reply" = 'OK 1 ready' ]; do
    confirm_next 100
    ask 3 "STATUS $flight"
  done

  expect_reply 3 "CLOSE $flight" OK
  open_until_refused
  [ "$reply" = 'ERR full' ] || { echo "a plan gave $reply"; exit 1; }
done
[ "$opened" -ge $((at_first + 19)) ] || { echo 'closing flights made too little room'; exit 1; }
stop_server
