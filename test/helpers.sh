# Shared by the scripts, which each run the built program, $PROGRAM, in an empty folder.

start_watcher() {
  "$PROGRAM" watch shirt "$@" > printed 2>> log &
  watcher=$!
  trap 'kill -KILL $watcher 2> /dev/null || true' EXIT
}

latest() { awk '/^== / { text = ""; next } NF { text = text $0 "\n" } END { printf "%s", text }' printed; }

# Waits until the watcher's latest checklist, and what `list` prints, are exactly these lines.
expect_list() {
  expected=$(printf '%s\n' "$@")
  for _ in $(seq 600); do
    if [ "$(latest)" = "$expected" ] && [ "$("$PROGRAM" list shirt)" = "$expected" ]; then return; fi
    sleep 0.1
  done
  printf 'expected:\n%s\nbut the watcher printed:\n%s\n' "$expected" "$(latest)"
  tail log
  exit 1
}

# Waits until the watcher has recorded a file's bytes.
expect_recorded() {
  record=shirt/.printouts/origins/$(sha256sum < "$1" | cut -d ' ' -f 1)
  for _ in $(seq 600); do
    if [ -e "$record" ]; then return; fi
    sleep 0.1
  done
  echo "$1 wasn't recorded"
  exit 1
}

now_ms() { date +%s%3N; }

# Fails unless under a second, or under $2 ms, has passed since $began.
expect_quick() {
  took=$(($(now_ms) - began))
  echo "$1 took $took ms"
  [ "$took" -lt "${2:-1000}" ]
}
