#!/bin/bash
# Fills the built server with connections. A newcomer has to get ERR busy, and a line that's already
# there has to keep its place. The test runner sets PROGRAM and PORT.
set -e
trap 'kill "$pid" 2> /dev/null || true' EXIT
export PLANNER_TOKENS=ann:a-token-for-the-planners LINE_TOKENS=north:a-token-for-the-line

# The server takes as many connections as it has file descriptors for.
max_files=300
(ulimit -n "$max_files" && exec "$PROGRAM" --listen "127.0.0.1:$PORT" --data data) &
pid=$!
for _ in $(seq 600); do
  (exec 3<> "/dev/tcp/127.0.0.1/$PORT") 2> /dev/null && break
  sleep 0.1
done

# Sends the request $2 on file descriptor $1, and leaves the answer in $reply.
ask() {
  printf '%s\n' "$2" >&"$1"
  read -r -t 60 reply <&"$1" || reply='no reply'
}

expect_reply() { [ "$reply" = "$1" ] || { echo "expected $1, but got $reply"; exit 1; }; }

# Leaves the new connection's file descriptor in $newest.
sign_in() {
  exec {newest}<> "/dev/tcp/127.0.0.1/$PORT"
  ask "$newest" 'LINE a-token-for-the-line'
}

sign_in
oldest=$newest
for _ in $(seq "$max_files"); do
  sign_in
  [ "$reply" = OK ] || break
done
expect_reply 'ERR busy'

ask "$oldest" 'FETCH 1'
expect_reply 'OK 0'

# There's room again once the server sees that a line has left.
exec {oldest}>&-
for _ in $(seq 100); do
  sign_in
  [ "$reply" = 'ERR busy' ] || break
  sleep 0.1
done
expect_reply OK
