#!/bin/sh
# Builds the library, and runs the C++ callers against it. It runs in the package's folder.
set -eu

stet build --lib c meshmend.stet -o dist/c
(cd dist/c && cc -O2 -c meshmend_rt.c meshmend_try.c && ar rs libmeshmend.a meshmend_rt.o meshmend_try.o)

for caller in demo tests stress; do
  c++ -std=c++17 -O2 -Wall -Wextra -Werror -Idist/c "hosts/cpp/$caller.cpp" \
    dist/c/libmeshmend.a -pthread -o "dist/$caller"
  "dist/$caller"
done
