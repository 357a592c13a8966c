#!/bin/sh
# Calls the optimized package from C, which can watch its memory. Each program runs on numbers, and
# then on records.
set -e

for kind in numbers tasks; do
  out=dist/$kind
  stet build --lib c hosts/c/$kind.stet --name items -o $out
  flags="-O1 -I$out -pthread -D$(echo $kind | tr a-z A-Z)"
  cc $flags hosts/c/protected.c $out/items_rt.c $out/libitems.a -o $out/protected
  $out/protected
done
