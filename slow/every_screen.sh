#!/bin/sh
# Runs the tests of swipes and double presses on all their screens, which takes several minutes.
set -e
cd "$(dirname "$0")/.."
stet build
export SITE=site/tmp/site
test/scrolling.py --all
test/double_presses.py --all
