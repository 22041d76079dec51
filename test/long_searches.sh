#!/bin/sh
# Checks that no proof needs a long search. `stet prove` saves such a search in proofs/found/, so we
# only wait for it once. But `stet add` leaves that folder behind, so every new user waits again.
#
# If this fails, give that function a step, or the functions that it calls the claims that it needs.
# `stet prove --fresh -v` shows where the time goes.
set -eu

# A search that's saved takes tens of kilobytes, and the file for a shorter one about 400 bytes.
long=$(find proofs -name '*.found' -size +2000c | sort)
if [ -n "$long" ]; then
  echo "Every new user would wait for these searches:"
  echo "$long"
  exit 1
fi
