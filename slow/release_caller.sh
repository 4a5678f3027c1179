#!/bin/sh
# Releases README.md's first example, in a new program that adds this package as README.md says.
# Then proves all of the package's claims from there. A caller isn't given proofs/found/, so a proof
# that only just passes here can fail there. Run it from the package's folder. It takes minutes.
set -eu

package=$PWD
scratch=$(mktemp -d)
trap 'rm -rf "$scratch"' EXIT

# Prints what's in README.md's nth block of code.
block() { awk -v wanted="$1" '/^```/ { fences++; next } fences == 2 * wanted - 1' "$package/README.md"; }

cd "$scratch"
stet new caller tool empty
cd caller
stet add "$package" local/relations
block 1 > src/main.stet
git init --quiet
git add --all
git -c user.name=caller -c user.email=caller@example.com commit --quiet --message "Add the example"

stet release
block 2 > ../expected
out/main | diff ../expected -
stet prove deps
echo "The caller is released, and has proved the package's claims."
