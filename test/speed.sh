#!/bin/sh
# A script in Stet isn't optimized, which changes where the time goes. So this builds one first.
set -e
stet build timing/speed.stet -o tmp/speed
tmp/speed
