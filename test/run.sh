#!/bin/bash
# Runs the largest flight through the built server, kills the server partway, and then moves every
# tray to another aircraft's carts, and from there to the spare rack, which it scraps. Last, it times
# the largest plans with pins and MIX. The test runner sets PROGRAM and PORT.
source "$(dirname "$0")/common/server.sh"

flight=$(long_name F 0)
line=$(long_name L 0)

# Submits revision $1, with 2,000 meals of 100 kinds in 100 carts whose names begin with $2.
submit_largest_plan() {
  local cabin carts='' meals=''
  cabin=$(long_name Y 0)
  for i in $(seq 100); do
    carts+=" $(long_name "$2" "$i"):$cabin:20"
    meals+=" $cabin:$(long_name M "$i"):20"
  done
  expect_reply 3 "PLAN $flight $1 $line 2027-01-08T14:00:00Z CARTS$carts MEALS$meals" OK
}

# Submits revision $1 of a flight with 2,000 meals of 100 kinds in $2 carts, 500 pins and MIX, which
# has to be answered within a second. Each revision pins other meals. Short names keep it in 16 KB.
submit_mixed_plan() {
  local carts='' meals='' pins=''
  for i in $(seq "$2"); do carts+=" C$i:Y:$((2000 / $2))"; done
  for i in $(seq 100); do meals+=" Y:M$i:20"; done
  for i in $(seq 0 499); do pins+=" C$((i % $2 + 1)):$((i / $2 + 1)):M$(((i + $1) % 100 + 1))"; done
  time_limit=1 expect_reply 3 \
    "PLAN $flight $1 $line 2027-01-08T14:00:00Z CARTS$carts MEALS$meals PINS$pins MIX" OK
}

# Confirms the next $2 hundred instructions, or 2,000, each of which has to match the pattern $1.
confirmed=0
work() {
  for _ in $(seq "${2:-20}"); do
    ask_for_rows 4 'FETCH 100'
    for row in "${rows[@]}"; do
      confirmed=$((confirmed + 1))
      [[ $row == "$confirmed $flight "$1 ]] || { echo "unexpected instruction: $row"; exit 1; }
      expect_reply 4 "CONFIRM $confirmed" OK
    done
  done
}

# The request $1 has to list 20 trays each of the largest plan's meals from $2 to $3.
expect_spares() {
  local spares=()
  for i in $(seq "$2" "$3"); do spares+=("$(long_name M "$i") 20"); done
  ask_for_rows 3 "$1"
  [ "${rows[*]}" = "${spares[*]}" ] || { echo "$1 didn't list meals $2 to $3"; exit 1; }
}

start_server
submit_largest_plan 1 A
work 'ADD A* M* NEW'
expect_reply 3 "STATUS $flight" 'OK 1 ready'
ask_for_rows 3 "CARTS $flight"
loaded="${rows[*]}"

submit_largest_plan 2 B
ask_for_rows 4 'FETCH 100'
sent="${rows[*]}"
crash_server
ask_for_rows 4 'FETCH 100'
[ "${rows[*]}" = "$sent" ] || { echo 'the instructions changed after a crash'; exit 1; }

ask_for_rows 3 "QUEUE $flight"
[ ${#rows[@]} = 50 ]
ask_for_rows 3 "CARTS $flight"
[ ${#rows[@]} = 2000 ]
ask_for_rows 3 "SENT $flight"
[ "${rows[*]#"$line "}" = "${sent//"$flight "/}" ] || { echo 'SENT differs from FETCH'; exit 1; }
ask_for_rows 3 "LOADED $flight"
[ ${#rows[@]} = 2000 ]
[ "${rows[*]}" = "$loaded" ] || { echo 'LOADED changed with no confirmation'; exit 1; }
work 'ADD B* M* A*'

expect_reply 3 "PLAN $flight 3 $line 2027-01-08T14:00:00Z CARTS MEALS" OK
work 'REMOVE B* M*'
submit_largest_plan 4 A
ask_for_rows 4 'FETCH 100'
expect_spares "RACK $flight" 1 100
scrap="SCRAP $flight AS $(long_name S 0)"
expect_spares "$scrap" 6 100
[ "$reply" = 'OK 95 LEFT 100' ] || { echo "SCRAP gave $reply"; exit 1; }
crash_server
expect_spares "$scrap" 6 100
expect_spares "RACK $flight" 1 5
expect_reply 3 "SCRAP $flight" 'OK 0 LEFT 100'
work 'ADD A* M* SPARE' 1
work 'ADD A* M* NEW' 19
expect_reply 3 "CLOSE $flight" OK

flight=$(long_name F 1)
submit_mixed_plan 1 1
submit_mixed_plan 2 100
work 'ADD C* M* NEW'
expect_reply 3 "STATUS $flight" 'OK 2 ready'
submit_mixed_plan 3 100

stop_server
