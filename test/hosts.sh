#!/bin/sh
# Calls the package from C, which can make memory read-only.
set -e

stet build --lib c hosts/c/numbers.stet -o dist/c
cc -O1 -Idist/c hosts/c/protected.c dist/c/numbers_rt.c dist/c/libnumbers.a -pthread -o dist/protected
dist/protected
