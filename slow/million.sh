#!/bin/sh
# Repairs the large and hostile models at a million triangles each, which takes a few minutes.
# Run it from the package's folder.
set -eu

sh test/hosts.sh
dist/stress 1000000
