#!/bin/sh
# Tests the built program, $PROGRAM, with real files, inotify and signals. It runs in an empty folder.
set -eu

export XDG_CACHE_HOME="$PWD/cache"
watcher=
trap 'kill -KILL $watcher 2> /dev/null || true' EXIT

# wait_for_status TEXT: waits up to 20 seconds.
wait_for_status() {
  for _ in $(seq 200); do
    if "$PROGRAM" status notes | grep -qF "$1"; then return; fi
    sleep 0.1
  done
  echo "the status never had '$1'"
  exit 1
}

settle() { wait_for_status ', 0 waiting'; }

start_watcher() {
  "$PROGRAM" watch notes &
  watcher=$!
  settle
}

# expect_paths PHRASE PATHS [EXIT_CODE]
expect_paths() {
  code=0
  "$PROGRAM" search notes "$1" > out || code=$?
  paths=$(grep -v '^ ' out | sort | paste -sd ' ')
  if [ "$paths" != "$2" ] || [ "$code" != "${3:-0}" ]; then
    echo "'$1': expected '$2', but got '$paths' and exit code $code"
    exit 1
  fi
}

# The folder is named through a link, and has a link, a pipe and a name that isn't UTF-8 in it.
odd=$(printf 'caf\351')
mkdir -p real/work "real/$odd"
ln -s real notes
ln -s work notes/shortcut
mkfifo notes/pipe
printf 'tea\nOat-Milk!\n' > notes/work/a
test "$("$PROGRAM" search notes 'oat milk')" = "$(printf 'work/a\n  2: Oat-Milk!')"
start_watcher

for round in $(seq 100); do
  echo "round $round" > notes/b
  expect_paths "round $round" b
done

echo espresso > "notes/$odd/c"
expect_paths espresso 'caf�/c'
: > "notes/${odd}latte.md"
expect_paths 'caf latte' 'caf�latte.md'

# Vim's way of saving.
echo 'soy milk' > notes/work/.a.swp
mv notes/work/a notes/work/a~
echo 'soy milk' > notes/work/a
expect_paths milk work/a
expect_paths oat '' 1

# A folder is followed when it's moved, moved out and moved back in.
mv notes/work notes/home
echo rice >> notes/home/a
expect_paths 'milk rice' home/a
mv notes/home away
expect_paths milk '' 1
mkdir -p notes/deep/er
mv away notes/deep/er/back
echo pudding >> notes/deep/er/back/a
expect_paths 'rice pudding' deep/er/back/a

# A note that stays open is searched as it grows, but not while it's half overwritten.
exec 3> notes/log
echo first >&3
expect_paths first log
settle
echo second >&3
expect_paths 'first second' log
exec 3>&- 3<> notes/log
printf third >&3
expect_paths 'third second' '' 2
printf '\nfourth\n' >&3
exec 3>&-
expect_paths 'third fourth' log

# Nor does it pass for grown if it was saved again after it was indexed, even as an empty note.
for start in 'head\n' ''; do
  printf "$start" > notes/log
  settle
  printf 'eeee\neeee\n' >> notes/log
  exec 3<> notes/log
  printf "${start}ffff\n" >&3
  expect_paths 'ffff eeee' '' 2
  echo ffff >&3
  exec 3>&-
  expect_paths 'ffff ffff' log
done

# Writing through a link from outside the folder causes no event in it.
echo inside > outside
ln outside notes/linked
settle
echo outside > outside
expect_paths outside linked

# A suspended watcher is done without. It then finds that its queue of events has overflowed.
kill -STOP $watcher
events=$(cat /proc/sys/fs/inotify/max_queued_events)
for _ in $(seq $((events / 2))); do : > notes/.noise; : > notes/.more-noise; done
echo overflow > notes/b
expect_paths overflow b
kill -CONT $watcher
settle
expect_paths overflow b

# A restart catches up, whether the watcher was killed or stopped.
for signal in KILL TERM; do
  kill -$signal $watcher
  wait $watcher || true
  echo "after $signal" > notes/b
  expect_paths "after $signal" b
  start_watcher
  expect_paths "after $signal" b
done

# The watcher ends if its folder is removed.
rm -r real
code=0
wait $watcher || code=$?
test $code = 2
