#!/bin/sh
# Proves examples/gaps.stet in a project of its own, as a user would. There the package's claims are
# proved again, without proofs/found. Run it from the package's folder after changing a proof.
set -e

package=$PWD
folder=$(mktemp -d)
trap 'rm -rf "$folder"' EXIT
cd "$folder"
stet new . tool empty > /dev/null
stet add "$package" home/weatherlog > /dev/null
sed 's|^import weatherlog|import home/weatherlog|' "$package/examples/gaps.stet" > src/main.stet
stet prove --fresh
