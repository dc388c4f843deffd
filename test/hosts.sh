#!/bin/sh
set -e
# Builds the library and its C caller, and runs the caller's tests.

stet build --lib c boundary.stet -o dist/c
cc -O2 -Wall -Wextra -Werror -Idist/c hosts/c/simplify.c dist/c/libboundary.a -pthread -o dist/simplify
sh hosts/c/test_simplify.sh dist/simplify
