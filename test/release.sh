#!/bin/sh
# Makes the release that README.md says to ship, in a copy of the sources. A release can lose a
# proof that `stet prove` finds, so the gate doesn't show that it passes. It runs in the package's
# folder.
set -eu

fresh=$(mktemp -d)
trap 'rm -rf "$fresh"' EXIT
cp -R ./*.stet ./*.tests proofs "$fresh"
cd "$fresh"
stet release --lib rust steady.stet -o dist/rust
