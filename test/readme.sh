#!/bin/sh
# Builds and runs README.md's first example by the commands that it shows, in a copy of the library.
# A release takes minutes, so this puts `stet build` in its place unless it's given `release`.
set -eu

first_block() {
  awk -v fence='```'"$1" 'inside && $0 == "```" { exit } inside { print } $0 == fence { inside = 1 }' README.md
}

copy=$(mktemp -d)
trap 'rm -rf "$copy"' EXIT
cp -R README.md package.stet roots.stet proofs src tests "$copy"
cd "$copy"

first_block c > example.c
first_block sh | sed -e "s/^stet release /stet ${1:-build} /" -e '$s/$/ > printed/' > commands
sh -eu commands
first_block text | diff - printed
