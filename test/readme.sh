#!/bin/sh
# Runs the commands under "Try it" in README.md, in a copy in which nothing has been built yet, and
# checks that they print what it says. It runs in the package's folder.
set -eu

fresh=$(mktemp -d)
trap 'rm -rf "$fresh"' EXIT
mkdir -p "$fresh/hosts/rust"
cp -R ./*.stet proofs "$fresh"
cp -R hosts/rust/Cargo.* hosts/rust/src hosts/rust/examples "$fresh/hosts/rust"

commands=$(sed -n '/^```sh$/,/^```$/{/^```/!p;}' README.md)
printed=$(cd "$fresh" && CARGO_NET_OFFLINE=true sh -ec "$commands")
promised=$(sed -n 's/^It prints `\([^`]*\)`.*/\1/p' README.md)
if [ "$(printf '%s\n' "$printed" | grep '^frames: ')" != "$promised" ]; then
  echo "README.md doesn't say that its commands print: $printed" >&2
  exit 1
fi

# The first clip has no wobble, so it comes out as it did before frames could be straightened.
if [ "$(cksum < "$fresh/hosts/rust/target/steady.y4m")" != "2495104448 93313663" ]; then
  echo "README.md's first clip isn't steadied as it used to be" >&2
  exit 1
fi

# An angle of 0 changes nothing about it either, and another can go with a readout.
cd "$fresh/hosts/rust/target"
said=$(release/steadier --level 0 shaky.y4m zero.y4m 10 2>&1)
if [ "$said" != "$(printf '%s\n' "$promised" | head -n 1)" ] || ! cmp -s steady.y4m zero.y4m; then
  echo "--level 0 changes README.md's first clip, and prints: $said" >&2
  exit 1
fi

said=$(release/steadier --level -1.5 shaky.y4m turned.y4m 25 0.05 2>&1)
case "$said, bytes: $(($(wc -c < turned.y4m)))" in
  "frames: 270, shots: 2,"*"readout: 0.05, bytes: 93313663") ;;
  *) echo "--level -1.5 doesn't give all of README.md's first clip, and prints: $said" >&2; exit 1 ;;
esac
