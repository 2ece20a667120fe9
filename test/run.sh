#!/bin/sh
# Tests the built program, $PROGRAM. It runs in an empty folder.
set -eu

test "$(echo 'Oat-Milk!' | "$PROGRAM" | xargs)" = 'oat milk'
