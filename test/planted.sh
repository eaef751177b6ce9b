#!/bin/sh
# The real controllers never break a rule, so this plants bugs in a copy of the source, one at a
# time, and expects the command to report each one, but not a harmless change. It runs in an empty
# folder.
set -eu
project=$(dirname "$0")/..

# plant MODULE OLD NEW builds ./dock, with the first OLD in that module replaced by NEW.
plant() {
  bug="$1: '$2' replaced by '$3'"
  rm -rf src
  cp -R "$project/src" "$project/package.stet" .
  OLD=$2 NEW=$3 awk '
    !found && (at = index($0, ENVIRON["OLD"])) {
      $0 = substr($0, 1, at - 1) ENVIRON["NEW"] substr($0, at + length(ENVIRON["OLD"]))
      found = 1
    }
    { print }
    END { exit !found }
  ' "$project/src/$1.stet" > "src/$1.stet" || give_up "that code has changed, so plant it anew"
  stet build src/main.stet --dev -o dock > err 2>&1 || give_up "it doesn't build: $(cat err)"
}

give_up() {
  echo "$bug: $1" >&2
  exit 1
}

# stops VERDICT ARGUMENT... expects the command to give that verdict, exit with 1 and not say "ok".
stops() {
  verdict=$1
  shift
  code=0
  timeout 20 ./dock "$@" > out 2> err || code=$?
  test "$code" = 1 || give_up "dock $1 exited with $code"
  test "$(sed 's/^dock: .*, at [0-9.]*: //' err)" = "$verdict" || give_up "dock $1 said: $(cat err)"
  if grep -q '^ok' out; then give_up "dock $1 said ok"; fi
}

# caught VERDICT expects a soak to give that verdict. So must the random run that it names, and the
# scenario that's made from that run's trace.
caught() {
  stops "$1" soak
  seed=$(sed -n 's/^dock: random --seed \([0-9]*\) --trailers 3, .*/\1/p' err)
  stops "$1" random --seed "$seed"
  sed -n 's/.*> //p' out > found.dock
  stops "$1" run found.dock --seed "$seed"
}

# scenario COMMAND... writes own.dock, for a verdict that isn't the first that a soak comes to.
scenario() { printf '%s\n' "$@" > own.dock; }

# Dispatch takes any visit's answer.
plant dispatch ' and message.visit == @visit' ''
caught "UNSAFE: the trailer is cleared to leave before it's loaded and off the hook"
stops "UNSAFE: departure is authorized while loading is permitted" \
  run "$project/scenarios/late-messages.dock"

# The restraint takes any visit's confirmation.
plant restraint ':closed if message.visit == @visit and' ':closed if'
caught "UNSAFE: a message from an earlier visit changed something"
scenario arrive arrive 'wait 1s' finish 'wait 1s' leave 'wait 100ms' 'replay closed(1)'
stops "UNSAFE: the hook came off before the door confirmed that loading is over" run own.dock

# The door answers an old question with news of the present visit.
plant door ' or message.visit < @visit' ''
caught "UNSAFE: a message from an earlier visit changed something"

# A repeated question reopens the door.
plant door 'if message.visit > @visit' 'if message.visit >= @visit'
caught "UNSAFE: loading is permitted or under way without the hook"

# The door lights the lamp without reading the crew's switch.
plant door ' and not is_crew_done' ' and (is_crew_done or @visit > 0)'
caught "UNSAFE: the lamp came back on after the crew had finished"

# The door lights the lamp for a trailer that was refused while it was down.
plant site 'lights_lamp(is_crew_done(@trailer))' 'lights_lamp(@trailer?.crew == :finished)'
caught "UNSAFE: the lamp is on for a refused trailer"

# The restraint says "hooked" of a hook that's jammed off.
plant restraint 'kind: :jammed' 'kind: :hooked'
caught "UNSAFE: loading is permitted or under way without the hook"

# The restraint says "released" of a hook that's jammed on.
plant restraint ':released if is_hook_on => none' ':released if is_hook_on => message'
caught "UNSAFE: the trailer is cleared to leave before it's loaded and off the hook"

# The restraint takes a jam for a release, without asking the door.
plant restraint 'kind: :jammed' 'kind: :released'
scenario 'jam hook' arrive refuse 'wait 1s'
stops "UNSAFE: departure was authorized before the door had closed this visit" run own.dock

# The door ignores "jammed", even for a refused trailer.
plant door 'is not :hooked | :jammed' 'is not :hooked'
caught "STUCK: a refused trailer wasn't cleared to leave in time, though the faults had ended"

# Dispatch never sees the bay empty.
plant dispatch '@phase is :cleared and not' '@phase is :occupied and not'
caught "STUCK: a queued trailer wasn't let into the empty bay in time, though the faults had ended"

# The restraint doesn't repeat its question.
plant restraint 'if @is_holding { Message' 'if @visit == 0 and @is_holding { Message'
caught "STUCK: a docked trailer wasn't permitted to load in time, though the faults had ended"

# The door doesn't repeat its answer.
plant door 'if @permits_loading { none }' 'if @visit > 0 { none }'
caught "STUCK: a refused trailer wasn't cleared to leave in time, though the faults had ended"
scenario arrive 'wait 1s' 'lose next closed' finish 'wait 2s'
stops "STUCK: a finished trailer wasn't cleared to leave in time, though the faults had ended" \
  run own.dock

# This one is no bug: the door answers an old question with an old answer, as the rules allow.
plant door 'or message.visit < @visit { return none }' '{ return none }
  if message.visit < @visit { return Message { kind: :closed, visit: message.visit } }'
timeout 20 ./dock soak > out 2> err || give_up "dock soak said: $(cat err)"
