#!/bin/sh
# A script in Stet isn't optimized, and would take nearly a minute. So this builds one first.
set -e
stet build timing/large.stet -o tmp/large
tmp/large
