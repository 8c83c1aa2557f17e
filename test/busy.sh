#!/bin/bash
# Fills the built server with connections. A newcomer has to get ERR busy, and a line that's already
# there has to keep its place. The test runner sets PROGRAM and PORT.
source "$(dirname "$0")/common/server.sh"

# The server takes as many connections as it has file descriptors for.
max_files=300

# Signs in on a new connection, which is left open.
add_terminal() {
  local terminal
  exec {terminal}<> "/dev/tcp/127.0.0.1/$PORT"
  ask "$terminal" 'LINE a-token-for-the-line'
}

start_server
for _ in $(seq "$max_files"); do
  add_terminal
  [ "$reply" = OK ] || break
done
[ "$reply" = 'ERR busy' ] || { echo "a newcomer got $reply"; exit 1; }

expect_reply 3 FLIGHTS 'OK 0'
expect_reply 4 'FETCH 1' 'OK 0'

# There's room again once the server sees that a line has left.
exec 4>&-
for _ in $(seq 100); do
  add_terminal
  [ "$reply" = 'ERR busy' ] || break
  sleep 0.1
done
[ "$reply" = OK ] || { echo "after a line left, a newcomer got $reply"; exit 1; }
stop_server
