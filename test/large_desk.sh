#!/bin/sh
# Searches 5,000 orders on the built server. Each has a complaint and a note of the longest length.
cd "$(dirname "$0")" || exit
exec node support/large_desk.mjs "$PROGRAM"
