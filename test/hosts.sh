#!/bin/sh
set -e
# Builds the library and its C caller, and runs the tests that call it from C.

stet build --lib c boundary.stet -o dist/c
for program in simplify test_long_walks; do
  cc -O2 -Wall -Wextra -Werror -Idist/c hosts/c/$program.c dist/c/libboundary.a -pthread -lm -o dist/$program
done

sh hosts/c/test_simplify.sh dist/simplify
dist/test_long_walks
