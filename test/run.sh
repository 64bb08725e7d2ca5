#!/bin/sh
# Tests the output and exit codes of the built program, $PROGRAM. It runs in an empty folder.
set -eu
. "$(dirname "$0")/helpers.sh"

cat > shed <<'END'
      12'6"
   +--------+
10 | GARAGE |
   +--------+
END
expect_exit 0 "$PROGRAM" shed
expect_text out '125.00        18,000'

echo '       13' >> shed
expect_exit 1 "$PROGRAM" < shed
expect_text out CONFLICT

printf '\377' > binary
expect_exit 2 "$PROGRAM" binary
expect_text err UTF-8

expect_exit 2 "$PROGRAM" missing
expect_text err 'no such file or folder'

expect_exit 0 "$PROGRAM" --help
expect_text out usage
expect_text out Tenths
