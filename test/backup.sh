#!/bin/bash
# Copies the data as README.md says. A server on the copy has to know what was sent and scrapped.
# The test runner sets PROGRAM and PORT.
source "$(dirname "$0")/common/server.sh"

submit() { expect_reply 3 "PLAN F $1 north 2027-01-08T14:00:00Z CARTS A:Y:2 MEALS $2" OK; }

expect_one_row() {
  ask_for_rows "$1" "$2"
  [ "$reply / ${rows[*]}" = "OK 1 / $3" ] || { echo "$2 gave $reply / ${rows[*]}"; exit 1; }
}

start_server
submit 1 Y:beef:2
confirm_next 100
submit 2 ''
confirm_next 100
expect_one_row 3 'SCRAP F AS a' 'beef 2'
submit 3 Y:beef:2
expect_one_row 4 'FETCH 1' '5 F ADD A:1 beef NEW'
stop_server

mkdir elsewhere
cp -R data elsewhere/
cd elsewhere
start_server
expect_one_row 3 'SENT F' 'north 5 ADD A:1 beef NEW'
expect_one_row 3 'SCRAP F AS a' 'beef 2'
stop_server
