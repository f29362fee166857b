#!/bin/sh
# Builds the library, and tests it and its caller from C++. It runs in the project's folder.
set -eu

out=dist/test
stet build --lib c mocap.stet -o $out
cc -O2 -c $out/mocap_rt.c -o $out/mocap_rt.o
cc -O2 -c $out/mocap_try.c -o $out/mocap_try.o

compile() {
  c++ -std=c++17 -O2 -Wall -Wextra -Werror -I$out "cpp/$1.cpp" \
    $out/mocap_rt.o $out/mocap_try.o $out/libmocap.a -pthread -o "$out/$1"
}

compile tests
$out/tests

compile motion_tests
$out/motion_tests

compile convert_take

# Runs the caller on a file, and expects an exit code and the first line of its standard error.
expect_run() {
  input=$1 expected="$2 $3"
  shift 3
  code=0
  $out/convert_take "$@" < "$input" > $out/take.bvh 2> $out/errors.txt || code=$?
  actual="$code $(head -n 1 $out/errors.txt)"
  [ "$actual" = "$expected" ] || { echo "expected: $expected"; echo "found: $actual"; exit 1; }
  [ $code = 0 ] || [ ! -s $out/take.bvh ] || { echo "a failed run wrote a take"; exit 1; }
}

expect_run samples/leg.bvh 0 'frames: 2, largest drift: 0.000000 mm' \
  cm y m z xyz --remove 'Left Knee' --remove-end-sites
grep -q 'OFFSET 0 0 0.9$' $out/take.bvh
[ "$(grep -c OFFSET $out/take.bvh)" = 1 ]

sed 's/ 30 / nan /' samples/leg.bvh > $out/damaged.bvh
expect_run $out/damaged.bvh 1 "line 20, column 11: frame 2: value 4, \"nan\", isn't a number" \
  cm y m z xyz
expect_run samples/leg.bvh 2 "didn't expect \"km\"" cm y km z xyz
expect_run samples/leg.bvh 2 "--remove needs a joint's name" cm y m z xyz --remove
