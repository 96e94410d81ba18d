#!/bin/sh
# Builds the library for C, and runs the C programs. It runs in the package's folder.
set -eu

stet build --lib c roots.stet -o dist/c

compile() {
  cc -O2 -Wall -Wextra -iquote dist/c "hosts/c/$1.c" dist/c/roots_rt.c dist/c/libroots.a -pthread -lm -o "dist/$1"
}

compile tests
dist/tests

compile growth
dist/growth

compile waveguide
dist/waveguide | diff hosts/c/waveguide.expected -

compile go_on
dist/go_on | diff hosts/c/go_on.expected -
