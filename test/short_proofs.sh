#!/bin/sh
# Checks that no proof in this folder's project took a long search. Run `stet prove --thorough`
# first, since a plain `stet prove` may save a long proof that its cache has kept from older code.
#
# Stet saves such a proof in proofs/found/, which `stet add` doesn't copy. So each program that
# imports the package searches again, among its own code, and may lose a proof that only just passes.
set -e

if [ -d proofs/found ] && [ -n "$(ls proofs/found)" ]; then
  echo "These proofs took a long search, so a program that imports the package may not find them:"
  ls proofs/found | sed 's/-[^-]*$//; s/^/  /'
  echo "Give them steps or lemmas, until \`stet prove --fresh\` saves nothing in proofs/found/."
  exit 1
fi
