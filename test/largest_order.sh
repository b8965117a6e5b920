#!/bin/sh
# Takes an order of 300 rolls through the built server, from entry to acceptance, and restarts it.
# It also makes the largest correction, respells every label, deletes an order with the longest
# reason, and redyes and ships an order of which all 300 rolls came back.
cd "$(dirname "$0")" || exit
exec node support/largest_order.mjs "$PROGRAM"
