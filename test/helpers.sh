# Shared by the scripts, which each run the built program, $PROGRAM, in an empty folder.

start_watcher() {
  "$PROGRAM" watch shirt "$@" > printed 2>> log &
  watcher=$!
  trap 'kill -KILL $watcher 2> /dev/null || true' EXIT
}

# Starts the watcher, and waits until it has found a file, which shows that it's watching.
start_watcher_and_wait() {
  echo 'notes' > shirt/exports/notes
  start_watcher
  expect_recorded shirt/exports/notes
}

# Tries a command every $1 ms, for at least a minute, until it succeeds.
poll() {
  tries_left=$((60000 / $1))
  interval=$(printf '0.%03d' "$1")
  shift
  until "$@"; do
    tries_left=$((tries_left - 1))
    if [ $tries_left = 0 ]; then return 1; fi
    sleep "$interval"
  done
}

latest() { awk '/^== / { text = ""; next } NF { text = text $0 "\n" } END { printf "%s", text }' printed; }

is_listed() { [ "$(latest)" = "$1" ] && [ "$("$PROGRAM" list shirt)" = "$1" ]; }

# Waits until the watcher's latest checklist, and what `list` prints, are exactly these lines.
expect_list() {
  expected=$(printf '%s\n' "$@")
  if poll 100 is_listed "$expected"; then return; fi
  printf 'expected:\n%s\nbut the watcher printed:\n%s\n' "$expected" "$(latest)"
  tail log
  exit 1
}

# Waits until the watcher has recorded a file's bytes.
expect_recorded() {
  record=shirt/.printouts/origins/$(sha256sum < "$1" | cut -d ' ' -f 1)
  if poll 100 test -e "$record"; then return; fi
  echo "$1 wasn't recorded"
  exit 1
}

# Waits until the watcher has dealt with everything so far.
fences=0
fence() {
  fences=$((fences + 1))
  echo "fence $fences" > shirt/exports/fence
  expect_recorded shirt/exports/fence
}

now_ms() { date +%s%3N; }

# Fails unless under a second, or under $2 ms, has passed since $began.
expect_quick() {
  took=$(($(now_ms) - began))
  echo "$1 took $took ms"
  [ "$took" -lt "${2:-1000}" ]
}
