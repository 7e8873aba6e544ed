#!/bin/bash
# Checks that the built server keeps a confirmed run when it's killed, and stops on SIGTERM.
set -e
trap 'kill "$server" 2> /dev/null || true' EXIT

start_server() {
  coproc { exec "$PROGRAM" --listen "127.0.0.1:$PORT"; }
  server=$COPROC_PID
  read -r -t 30 _ready_line <&"${COPROC[0]}"
  exec 3<> "/dev/tcp/127.0.0.1/$PORT"
}

expect_reply() {
  echo "$1" >&3
  read -r -t 30 reply <&3
  [ "$reply" = "$2" ] || { echo "$1 gave $reply"; exit 1; }
}

start_server
expect_reply 'RUN ada parse 7 a 1000' 'OK recorded'
kill -9 "$server"
wait "$server" 2> /dev/null || true

start_server
expect_reply 'RUN ada parse 7 a 1000' 'OK duplicate'
kill "$server"
wait "$server"
