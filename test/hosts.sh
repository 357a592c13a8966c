#!/bin/sh
# Calls the optimized package from C, which can watch its memory.
set -e

# check KIND SOURCE DEFINES PROGRAM...
check() {
  out=dist/$1
  stet build --lib c $2 --name items -o $out

  # Binding symbols at the start keeps the dynamic linker's frames off the stack that's measured.
  flags="-O1 -I$out -pthread -Wl,-z,now $3"
  shift 3
  for program in "$@"; do
    cc $flags hosts/c/$program.c $out/items_rt.c $out/libitems.a -o $out/$program
    $out/$program
  done
}

# These are tasks of over a kilobyte. A program that's kept in hosts/ would take minutes to prove.
mkdir -p tmp
sed 's/title: Text }/title: Text, notes: [Int; 128] = [0; 128] }/' hosts/c/tasks.stet > tmp/large.stet

# One after another, these would take over a minute.
check numbers hosts/c/numbers.stet -DNUMBERS protected stack &
numbers=$!
check tasks hosts/c/tasks.stet -DTASKS protected stack &
tasks=$!
check large tmp/large.stet "-DTASKS -DLARGE" stack &
large=$!

status=0
for job in $numbers $tasks $large; do wait $job || status=1; done
exit $status
