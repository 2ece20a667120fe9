#!/bin/sh
# Tests the built program, $PROGRAM. It runs in an empty folder.
set -eu

export XDG_CACHE_HOME="$PWD/cache"
mkdir notes
printf 'tea\nOat-Milk!' > notes/a
test "$("$PROGRAM" search notes 'oat milk' | xargs)" = 'a 2: Oat-Milk!'
