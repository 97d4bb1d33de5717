#!/bin/sh
# Asks the built program, $PROGRAM, for its help.
set -eu

"$PROGRAM" --help | grep -q usage
