#!/bin/sh
set -eu
# Any city that was cut off or down for a whole day catches up without slowing the run much. This
# takes a few minutes. Run it in an empty folder, with the built program's path in PROGRAM.
. "$(dirname "$0")/../test/speed_helpers.sh"

totals="864,000 entries in 86,401 segments"
try_catch_up 86400 "$totals" "cut crash" Strasbourg Brussels Luxembourg
try_catch_up 86400 "$totals" "cut crash" Brussels Luxembourg Strasbourg
try_catch_up 86400 "$totals" "cut crash" Luxembourg Brussels Strasbourg
