#!/usr/bin/env bash
# Volunteers can't use up a small machine's connections, so a donor is still counted. Once producers
# have, it refuses newcomers without counting them, and everyone on hold keeps their place.
set -e
token=0123456789abcdef
export VOLUNTEER_TOKENS="ann:ann-$token" PRODUCER_TOKENS="pat:pat-$token"

mkfifo output
(ulimit -n 128 && exec timeout 60 "$PROGRAM" --listen "127.0.0.1:$PORT" --max-waiting 40) >output &
trap "kill $!; wait" EXIT
exec 3<output
read -r -t 20 _ <&3

# Opens a connection as $client, and puts the answer to its first line in $reply.
greet() {
  exec {client}<>"/dev/tcp/127.0.0.1/$PORT"
  echo "$1" >&"$client"
  read -r -t 20 reply <&"$client"
}

expect() { [[ $reply == $1 ]] || { echo "expected $1, but got $reply" >&2; exit 1; }; }

greet "producer pat-$token"
expect ok
producer=$client

for place in {1..40}; do
  greet call
  expect "holding $place"
done

for _ in {1..128}; do
  greet "volunteer ann-$token"
  [[ $reply == paused ]] || break
done
expect "error too-many-volunteers"
greet call
expect busy

for _ in {1..128}; do
  greet "producer pat-$token"
  [[ $reply == ok ]] || break
done
expect "error overloaded"
greet call
expect "error overloaded"

echo report >&"$producer"
read -r -t 20 reply <&"$producer"
expect "appeal 0 calls=41 waiting=40 talking=0 finished=0 abandoned=0 turned-away=1 *"
