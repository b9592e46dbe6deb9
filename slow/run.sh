#!/bin/sh
# Checks a class whose ranges take over a minute to work out in awk. Run it in an empty folder, with
# the built program's path in PROGRAM.
set -eu
. "$(dirname "$0")/../test/checks.sh"

check_class aabbcde 200 a,b,c,d,e 161
