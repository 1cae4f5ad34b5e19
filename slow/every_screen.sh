#!/bin/sh
# Runs test/scrolling.py on all its screens, which takes about two minutes.
set -e
cd "$(dirname "$0")/.."
stet build
SITE=site/tmp/site test/scrolling.py --all
