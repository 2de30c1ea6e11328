#!/bin/bash
# Runs README.md's commands as they're written there, apart from the port and the build.
set -eu
readme=$(dirname "$0")/../README.md
unset DATA DATA_THERE
mkdir tmp
ln -s "$PROGRAM" tmp/main
stet() { [ "$*" = build ]; }

fail() { echo "$1" >&2; exit 1; }

# Prints the nth block under a heading, of commands or of another language.
block() {
  awk -v heading="## $1" -v wanted="$2" -v fence="\`\`\`${3:-sh}" '
    /^## / { is_under = $0 == heading }
    /^```$/ { is_in = 0 }
    is_in { gsub(/8080/, ENVIRON["PORT"]); print; is_found = 1 }
    $0 == fence && is_under { is_in = ++count == wanted }
    END { exit !is_found }' "$readme"
}

# Each desk has a process group of its own, so that a signal reaches it through its shell.
set -m
desk=
trap '[ -z "$desk" ] || kill -KILL -- "-$desk"' EXIT

start() {
  rm -f ready && mkfifo ready
  (trap : TERM; eval "$1") > ready 2> desk.log &
  desk=$!
  read -r -t 60 < ready || fail "the desk didn't start: $(cat desk.log)"
}

stop() {
  kill -TERM -- "-$desk"
  wait "$desk"
  desk=
}

shows() {
  [[ $(curl -s "$URL$1" -H "Authorization: Bearer $ann") == *"$2"* ]] || fail "$1 doesn't show $2"
}

later_start=$(block "Keeping the data" 1)
back_up=$(block "Keeping the data" 2)
restore=$(block "Keeping the data" 3)
find_alerts=$(block "Monitoring it" 1)

# Runs the nth block of the first shipment, and keeps what it prints in `replies`.
example() {
  commands=$(block "A first shipment" "$1")
  eval "$commands" > replies
}

# The last reply is the nth that README.md shows, where it's broken into lines.
last_reply_is() {
  shown=$(block "A first shipment" "$1" json | sed 's/^ *//' | tr -d '\n')
  [ "$(tail -n 1 replies)" = "$shown" ] || fail "README.md doesn't show $(tail -n 1 replies)"
}

example 1
desk=$!
grep -qx ok replies || fail "the desk didn't answer: $(cat desk.log)"
example 2
example 3
last_reply_is 1
example 4
example 5
last_reply_is 2
example 6
wait "$desk"
desk=
rm -r data

# The rest are the steps for an operator.
mkdir empty
for folder in nowhere empty; do
  status=0
  DATA=$folder timeout 60 bash -c "$later_start" 2> desk.log || status=$?
  [ $status = 2 ] && grep -q DATA_THERE desk.log || fail "a start on $folder wasn't refused"
done

start tmp/main
for step in 2 3 4; do example $step; done
shows "$flight" '"status":"closed"'
post "$sam" /pieces/074-12345675-1/checks '{"result":"failed","method":"x-ray"}' > /dev/null
stop

eval "$back_up"
start "$later_start"
shows /pieces/074-12345675-1 '"screening":"failed"'
stop

rm -r data
start "$restore"
shows /pieces/074-12345675-1 '"screening":"failed"'
shows "$flight" '"status":"open"'
shows "$flight/manifests/1" '"type":"failed_screening"'
[[ $(post "$sue" "$flight/close") == *manifest_blocked* ]] || fail "sue's token doesn't work"
if eval "$find_alerts"; then fail "a sound desk raised an alert"; fi

rm -r restored
post "$sam" /pieces/074-12345675-2/checks '{"result":"failed","method":"x-ray"}' > /dev/null
shows /healthz ok
for _ in {1..100}; do
  if eval "$find_alerts" | grep -q 'http: 503'; then exit 0; fi
  sleep 0.1
done
fail "a write that failed raised no alert"
