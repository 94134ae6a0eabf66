#!/bin/sh
# Builds the library and one of the programs in this folder, and runs that with any other arguments.
# It runs in the package's folder.
set -eu

name=$1
shift
out=dist/hosts/$name
stet build --lib c steelpan.stet -o "$out" >&2
cc -O2 -Wall -Wextra -iquote "$out" "hosts/c/$name.c" "$out/steelpan_rt.c" "$out/libsteelpan.a" -pthread -lm -o "$out/main"
"$out/main" "$@"
