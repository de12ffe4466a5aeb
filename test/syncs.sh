#!/bin/sh
# Fails each of a compile's syncs in turn, on a real disk. Only the last comes after the output has
# been replaced, and that has an exit code and a message of its own.
set -eu

if ! strace -o /dev/null true 2> /dev/null; then
  echo "it needs strace" > "$SKIP_FILE"
  exit 0
fi

printf 'restaurant Golden Wok\noutline -50,20 70,20 70,140\n' > zones
"$PROGRAM" compile zones -o new > /dev/null
echo GOOD > good
ln -s target cells
echo 'zonecells: cells: it was replaced, but may not be safely on disk' > expected

for options in '' '--keep old'; do
  cp good target
  strace -o syncs -e trace=fsync "$PROGRAM" compile zones -o cells $options > /dev/null
  last=$(grep -c '^fsync' syncs)
  for n in $(seq "$last"); do
    cp good target
    code=0
    strace -o /dev/null -e "inject=fsync:error=EIO:when=$n" \
      "$PROGRAM" compile zones -o cells $options > out 2> err || code=$?
    if [ "$n" = "$last" ]; then
      [ "$code" = 3 ] && [ ! -s out ] && cmp err expected && cmp target new && continue
    else
      [ "$code" = 2 ] && [ ! -s out ] && cmp target good && continue
    fi

    echo "sync $n of $last, with '$options': exit code $code, and $(cat out err)"
    exit 1
  done
done
