#!/bin/sh
# Builds the library, and runs its C++ tests. It runs in the project's folder.
set -eu

out=dist/test
stet build --lib c mocap.stet -o $out
cc -O2 -c $out/mocap_rt.c -o $out/mocap_rt.o
cc -O2 -c $out/mocap_try.c -o $out/mocap_try.o

compile() {
  c++ -std=c++17 -O2 -Wall -Wextra -Werror -I$out "cpp/$1.cpp" \
    $out/mocap_rt.o $out/mocap_try.o $out/libmocap.a -pthread -o "$out/$1"
}

compile tests
$out/tests
