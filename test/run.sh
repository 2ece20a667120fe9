#!/bin/sh
# Tests the built program, $PROGRAM. It runs in an empty folder.
set -eu

test "$(printf 'tea\nOat-Milk!' | "$PROGRAM" 'oat milk')" = '2: Oat-Milk!'
