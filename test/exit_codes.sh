#!/bin/sh
# Tests the output and exit codes of the built program, $PROGRAM. It runs in an empty folder.
set -eu

# Runs a command, saves what it prints in the files out and err, and checks its exit code.
expect_exit() {
  expected_code=$1
  shift
  code=0
  "$@" > out 2> err || code=$?
  if [ "$code" != "$expected_code" ]; then
    echo "$*: expected exit code $expected_code, but got $code: $(cat err)"
    exit 1
  fi
}

expect_text() {
  grep -qF -- "$2" "$1" || { echo "expected '$2' in $1, but got: $(cat "$1")"; exit 1; }
}

cat > zones <<'END'
restaurant Golden Wok
outline -50,20 70,20 70,140
END
expect_exit 0 "$PROGRAM" compile zones -o cells
expect_text out "$(wc -c < cells | tr -d ' ') bytes written"

expect_exit 0 "$PROGRAM" lookup cells -10 60
expect_text out 'Golden Wok'

expect_exit 1 "$PROGRAM" lookup zones 0 0
expect_text err "isn't a zone cell file"

expect_exit 2 "$PROGRAM" lookup missing 0 0
expect_text err 'no such file or folder'

ln -s zones link
expect_exit 2 "$PROGRAM" compile zones -o link
expect_text err 'would replace the zones'

"$PROGRAM" compile zones -o /dev/stdout | cat > piped
cmp cells piped

expect_exit 0 "$PROGRAM" --help
expect_text out usage
