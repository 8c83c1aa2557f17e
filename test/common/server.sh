# Helpers for scripts that run the built server, with one planner and one line, which $line names.
set -e
trap 'kill "$pid" 2> /dev/null || true' EXIT

line=north
long_name() { printf '%s%031d' "$1" "$2"; }

# Sends the request $2 on file descriptor $1, and leaves the first line of the answer in $reply.
ask() {
  printf '%s\n' "$2" >&"$1"
  read -r -t "${time_limit:-60}" reply <&"$1" || reply='no reply'
}

expect_reply() {
  ask "$1" "$2"
  [ "$reply" = "$3" ] || { echo "${2:0:60} gave ${reply:0:60}"; exit 1; }
}

# Leaves a listing's lines in the array `rows`.
ask_for_rows() {
  ask "$1" "$2"
  [[ $reply == 'OK '* ]] || { echo "$2 gave $reply"; exit 1; }
  local count
  read -r _ count _ <<< "$reply"
  rows=()
  if [ "$count" != 0 ]; then mapfile -t -n "$count" rows <&"$1"; fi
}

# The line fetches up to $1 instructions into `rows`, and confirms them.
confirm_next() {
  ask_for_rows 4 "FETCH $1"
  for row in "${rows[@]}"; do expect_reply 4 "CONFIRM ${row%% *}" OK; done
}

# The planner is on file descriptor 3, and the line on 4. If $max_files is set, it limits the
# server's open files.
start_server() {
  (
    if [ -n "$max_files" ]; then ulimit -n "$max_files"; fi
    export PLANNER_TOKENS=ann:a-token-for-the-planners LINE_TOKENS=$line:a-token-for-the-line
    exec "$PROGRAM" --listen "127.0.0.1:$PORT" --data data
  ) &
  pid=$!
  for _ in $(seq 600); do
    (exec 3<> "/dev/tcp/127.0.0.1/$PORT") 2> /dev/null && break
    sleep 0.1
  done
  exec 3<> "/dev/tcp/127.0.0.1/$PORT" 4<> "/dev/tcp/127.0.0.1/$PORT"
  expect_reply 3 'PLANNER a-token-for-the-planners' OK
  expect_reply 4 'LINE a-token-for-the-line' OK
}

crash_server() {
  kill -9 "$pid"
  wait "$pid" 2> /dev/null || true
  start_server
}

stop_server() {
  kill "$pid"
  wait "$pid" || { echo "it didn't exit cleanly on SIGTERM"; exit 1; }
}
