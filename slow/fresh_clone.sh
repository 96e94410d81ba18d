#!/bin/sh
# Runs README.md's first example just as it's shown, on a fresh clone of what's committed. Run it
# after changing a proof, since a release can miss one that `stet prove` finds.
set -eu

clone=$(mktemp -d)
trap 'rm -rf "$clone"' EXIT
git clone -q . "$clone"
cd "$clone"
sh test/readme.sh release
