#!/bin/sh
# Runs one round of slow/drafts.stet. That takes seconds if it's optimized and minutes if it isn't,
# so it's built here. It runs in an empty folder.
set -eu
program=$PWD/drafts
(cd "$(dirname "$0")/.." && stet build slow/drafts.stet -o "$program")
exec "$program"
