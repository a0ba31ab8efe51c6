#!/bin/sh
# Seven whole games in two windows, which take about three minutes. Run it from the project's top.
set -e
stet build
SITE=site/tmp/site test/two_windows.py Boat Boat Boat Boat Boat Crane Dragon
