#!/bin/sh
# Takes an order of 300 rolls through the built server, from entry to an offer, and restarts it.
cd "$(dirname "$0")" || exit
exec node support/largest_order.mjs "$PROGRAM"
