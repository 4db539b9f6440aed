#!/bin/sh
# Runs the commands under "Try it" in README.md, in a copy in which nothing has been built yet, and
# checks that they print what it says. It runs in the package's folder.
set -eu

fresh=$(mktemp -d)
trap 'rm -rf "$fresh"' EXIT
mkdir -p "$fresh/hosts/rust"
cp -R ./*.stet proofs "$fresh"
cp -R hosts/rust/Cargo.* hosts/rust/src hosts/rust/examples "$fresh/hosts/rust"

commands=$(sed -n '/^```sh$/,/^```$/{/^```/!p;}' README.md)
printed=$(cd "$fresh" && CARGO_NET_OFFLINE=true sh -ec "$commands")
last_line=$(printf '%s\n' "$printed" | tail -n 1)
if ! grep -qF "It prints \`$last_line\`." README.md; then
  echo "README.md doesn't say that its commands print: $last_line" >&2
  exit 1
fi
