#!/usr/bin/env bash
# Donors who ring faster than the server can take them still hold in the order that they rang, and
# it's the last of them who are turned away. A scene can't show this, since its work takes no time.
set -e
export VOLUNTEER_TOKENS='{}' PRODUCER_TOKENS='{}'

mkfifo output
"$PROGRAM" --listen "127.0.0.1:$PORT" --max-waiting 80 >output &
server=$!
trap 'kill -CONT $server; kill $server; wait' EXIT
exec 3<output
read -r -t 20 _ <&3

# Stopping the server makes it fall behind, however fast this machine is.
kill -STOP $server
for n in {1..100}; do
  exec {client}<>"/dev/tcp/127.0.0.1/$PORT"
  echo call >&"$client"
  donors[n]=$client
done
sleep 0.1
kill -CONT $server

for n in {1..100}; do
  if ((n <= 80)); then expected="holding $n"; else expected=busy; fi
  read -r -t 20 reply <&"${donors[n]}"
  [[ $reply == "$expected" ]] || { echo "donor $n expected $expected, but got $reply" >&2; exit 1; }
done
