#!/bin/sh
# Names the output in each way that a shell can. A compile has to deliver just the cell file, or
# else be refused and deliver none of it.
set -eu

printf 'restaurant Golden Wok\noutline -50,20 70,20 70,140\n' > zones
"$PROGRAM" compile zones -o cells > /dev/null
ln -s got link
ln -s /dev/stdout stdout_link

compile() {
  code=0
  "$PROGRAM" compile zones -o "$1" || code=$?
  echo "$code" > code
}

# Takes the exit code to expect, and a command that leads the output to the file `got`.
check() {
  : > got
  eval "$2" > /dev/null 2>&1
  [ "$(cat code)" = "$1" ] || { echo "$2: expected exit code $1, but got $(cat code)"; exit 1; }
  if [ "$1" = 0 ]; then expected=cells; else expected=/dev/null; fi
  cmp -s "$expected" got || { echo "$2: wrong bytes"; exit 1; }
}

check 0 'compile got'
check 0 'compile link'
check 0 'compile got > got'
for stream in /dev/stdout /dev/fd/1; do
  check 0 "compile $stream > got"
  check 0 "compile $stream >> got"
  check 0 "compile $stream | cat > got"
  check 0 "compile $stream 2>&1 | cat > got"
done

check 0 'compile /dev/stderr 2> got'
check 0 'compile /dev/stderr 2>&1 | cat > got'
check 2 'compile stdout_link > got'
check 2 'compile stdout_link | cat > got'
