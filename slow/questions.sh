#!/bin/sh
# Asks for a reach and a route of each of the four timed programs, on 16 MiB. It fails if an answer
# is wrong, or takes a minute.
set -e
cd "$(dirname "$0")/.."
stet build test/four_programs.stet -o tmp/four_programs
tmp/four_programs 16384
