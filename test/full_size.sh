#!/bin/sh
# Fills the built server with more threads than there are plain aliases, and the longest posts
# and answers. Then it hides the longest chain of replies, and restarts.
cd "$(dirname "$0")/.." || exit
exec python3 test/support/full_size.py "$PROGRAM"
