#!/bin/sh
# Calls the optimized package from C, which can watch its memory. Each program runs on numbers, and
# then on records.
set -e

for kind in numbers tasks; do
  out=dist/$kind
  stet build --lib c hosts/c/$kind.stet --name items -o $out

  # Binding symbols at the start keeps the dynamic linker's frames off the stack that's measured.
  flags="-O1 -I$out -pthread -Wl,-z,now -D$(echo $kind | tr a-z A-Z)"
  for program in protected stack; do
    cc $flags hosts/c/$program.c $out/items_rt.c $out/libitems.a -o $out/$program
    $out/$program
  done
done
