#!/bin/bash
# Has a planner take all the memory that it can, with flights of drawn sizes, revisions and labels.
# The line then has to build every flight, with none closed, as it would if revisions kept each one
# from being ready. It takes a few minutes, so run it by hand, from an empty folder, with PROGRAM
# and PORT set. SEED draws other flights.
source "$(dirname "$0")/../test/common/server.sh"
export STET_MEMORY=${STET_MEMORY:-32M}
RANDOM=${SEED:-1}

revisions=()  # of each open flight, by its number
opened=0

# Asks for flight $1 to have $2 trays, in a cart and of a meal that it hasn't had. Returns 1 if
# there's no room.
revise() {
  local revision=$((revisions[$1] + 1)) cart meal
  printf -v cart 'C%0*d' $((RANDOM % 32)) "$revision"
  printf -v meal 'M%0*d' $((RANDOM % 32)) "$revision"
  ask 3 "PLAN F$1 $revision north 2027-01-08T14:00:00Z CARTS $cart:Y:$2 MEALS Y:$meal:$2"
  [ "$reply" != 'ERR full' ] || return 1
  [ "$reply" = OK ] || { echo "a plan gave $reply"; exit 1; }
  revisions[$1]=$revision
}

# Draws each flight's size from those given. A Map wastes most room just past a power of two.
open_until_refused() {
  local sizes=("$@")
  while revise "$opened" "${sizes[RANDOM % $#]}"; do opened=$((opened + 1)); done
}

revise_all_that_fit() {
  for flight in "${!revisions[@]}"; do revise "$flight" "$1" || true; done
}

build_all() {
  confirm_next 100
  while [ ${#rows[@]} != 0 ]; do confirm_next 100; done
}

close() {
  expect_reply 3 "CLOSE F$1" OK
  unset "revisions[$1]"
}

start_server
open_until_refused 1 9 33 65
revise_all_that_fit 33
build_all
for flight in "${!revisions[@]}"; do
  for label in $(seq -f 'S%031g' 100); do ask_for_rows 3 "SCRAP F$flight AS $label"; done
done

# This leaves gaps in memory that larger flights can't use.
crash_server
for flight in "${!revisions[@]}"; do
  if ((flight % 2)); then close "$flight"; fi
done

open_until_refused 257 513 1025
revise_all_that_fit 129
build_all

for flight in "${!revisions[@]}"; do close "$flight"; done
open_until_refused 513 1025
revise_all_that_fit 1025
build_all
stop_server
