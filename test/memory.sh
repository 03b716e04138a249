#!/bin/sh
# A long run takes no more memory than a short one, with a trace or without, in run, play or set.
set -e

if ! /usr/bin/time -f %M -o probe true 2> /dev/null; then
  echo 'it needs GNU time, to read peak memory' > "$SKIP_FILE"
  exit 0
fi

# This never finishes, and keeps every clerk busy.
"$PROGRAM" assemble - > busy.bin <<END
  3 -> mul.go
  add.out -> file.go
  0 -> fetch.go
  0 -> jump.go
  1 -> add.go
  mul.out -> less.go
END

# Prints the most kilobytes that were resident in a run of this many ticks.
peak() {
  ticks=$1 command=$2
  shift 2
  case $command in
    run) set -- forward busy.bin --limit "$ticks" "$@" ;;
    play) printf 'task: t\nlimit: %s\nbag: 1 => 1\n' "$ticks" > sheet; set -- sheet busy.bin "$@" ;;
    set) printf 'task: t\nlimit: %s\nbag: 1\n' "$ticks" > sheet; set -- sheet busy.bin "$@" ;;
  esac
  timeout 60 /usr/bin/time -f %M -o peak "$PROGRAM" "$command" "$@" 2>&1 \
    | tail -n 1 | tr -d , > verdict
  grep -qxF "cut off: $ticks ticks" verdict || { echo "it ended with: $(cat verdict)" >&2; exit 1; }
  tail -n 1 peak
}

# The megabyte is for noise. Keeping one byte for each tick would cost several.
expect_flat() {
  long_ticks=$1
  shift
  short=$(peak 10000 "$@")
  long=$(peak "$long_ticks" "$@")
  if [ "$long" -gt $((short + 1024)) ]; then
    echo "$*: $short KB for 10000 ticks, but $long KB for $long_ticks"
    exit 1
  fi
}

for command in run play set; do
  expect_flat 100000000 "$command"
  expect_flat 5000000 "$command" --trace
  expect_flat 5000000 "$command" --last 1000000
done
