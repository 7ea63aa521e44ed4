#!/bin/sh
set -eu
# A city with nothing to submit catches up on a long log without slowing the run much.
. "$(dirname "$0")/speed_helpers.sh"

try_catch_up 43200 "432,000 entries in 43,201 segments" cut Luxembourg Brussels Strasbourg
