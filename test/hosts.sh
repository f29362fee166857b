#!/bin/sh
# Builds the library, and tests it and its caller from C++. It runs in the project's folder.
set -eu

out=dist/test
stet build --lib c mocap.stet -o $out
cc -O2 -c $out/mocap_rt.c -o $out/mocap_rt.o
cc -O2 -c $out/mocap_try.c -o $out/mocap_try.o

compile() {
  c++ -std=c++17 -O2 -Wall -Wextra -Werror -I$out "cpp/$1.cpp" \
    $out/mocap_rt.o $out/mocap_try.o $out/libmocap.a -pthread -o "$out/$1"
}

compile tests
$out/tests

compile motion_tests
$out/motion_tests

compile convert_take

# Runs the caller on a file, and expects an exit code and the first line of its standard error.
expect_run() {
  input=$1 expected="$2 $3"
  shift 3
  code=0
  $out/convert_take "$@" < "$input" > $out/take.bvh 2> $out/errors.txt || code=$?
  actual="$code $(head -n 1 $out/errors.txt)"
  [ "$actual" = "$expected" ] || { echo "expected: $expected"; echo "found: $actual"; exit 1; }
  [ $code = 0 ] || [ ! -s $out/take.bvh ] || { echo "a failed run wrote a take"; exit 1; }
}

expect_run samples/leg.bvh 0 'frames: 2, largest drift: 0.000000 mm' \
  cm y m z xyz --remove 'Left Knee' --remove-end-sites
grep -q 'OFFSET 0 0 0.9$' $out/take.bvh
[ "$(grep -c OFFSET $out/take.bvh)" = 1 ]

sed 's/ 30 / nan /' samples/leg.bvh > $out/damaged.bvh
expect_run $out/damaged.bvh 1 "line 20, column 11: frame 2: value 4, \"nan\", isn't a number" \
  cm y m z xyz
expect_run samples/leg.bvh 2 "didn't expect \"km\"" cm y km z xyz
expect_run samples/leg.bvh 2 "--remove needs a joint's name" cm y m z xyz --remove
expect_run samples/leg.bvh 2 "too few arguments" cm y m z
expect_run samples/leg.bvh 2 "didn't expect \"--keep\"" cm y m z xyz --keep

# Every malformed frame is printed, and not just the first.
sed 's/^0 0 0 0 0$/0 0/' $out/damaged.bvh > $out/twice.bvh
expect_run $out/twice.bvh 1 "line 19, column 4: frame 1: expected 5 values, but found 2" \
  cm y m z xyz
[ "$(cut -d : -f 2 $out/errors.txt | tr -d '\n')" = " frame 1 frame 2" ]

# Each swing is printed after the drift, with a safe name, and the take is delivered.
zxy='OFFSET 0 0 0 CHANNELS 3 Zrotation Xrotation Yrotation'
printf '%b\n' "HIERARCHY ROOT Hips { $zxy JOINT Fin\0033ger { $zxy } }" \
  'MOTION Frames: 4 Frame Time: 1' \
  '0 0 89 0 0 89' '0 0 89 1 0 90' '1 0 90 1 0 90' '0 0 89 1 0 90' > $out/swinging.bvh
expect_run $out/swinging.bvh 0 'frames: 4, largest drift: 0.000000 mm' cm y cm y xyz
grep -q '^-90 89 90 -90 89 90$' $out/take.bvh
diff - $out/errors.txt <<END
frames: 4, largest drift: 0.000000 mm
swing: Hips: first frame: 3, frames: 2, largest step: 90.0 degrees
swing: Fin?ger: first frame: 2, frames: 1, largest step: 90.0 degrees
END

expect_run $out/swinging.bvh 0 'frames: 4, largest drift: 0.000000 mm' cm y cm y zxy
[ "$(wc -l < $out/errors.txt)" -eq 1 ]

# A joint that doesn't get its first order is printed between the drift and the swings.
expect_run $out/swinging.bvh 0 'frames: 4, largest drift: 0.000000 mm' \
  cm y cm y any --order Hips xyz
diff - $out/errors.txt <<END
frames: 4, largest drift: 0.000000 mm
order: Fin?ger: xzy
swing: Hips: first frame: 3, frames: 2, largest step: 90.0 degrees
END

printf '%s\n' "HIERARCHY ROOT Hips { $zxy End Site { OFFSET 10 0 0 } }" \
  'MOTION Frames: 6 Frame Time: 1' \
  '0 0 89' '1 0 90' '0 0 89' '0 0 0' '0 89 0' '20 89 -20' > $out/restless.bvh
expect_run $out/restless.bvh 0 'frames: 6, largest drift: 0.000000 mm' cm y cm y xyz,zxy
diff - $out/errors.txt <<END
frames: 6, largest drift: 0.000000 mm
order: Hips: zxy
swing: Hips: first frame: 6, frames: 1, largest step: 20.0 degrees
END

expect_run $out/swinging.bvh 0 'frames: 4, largest drift: 0.000000 mm' cm y cm y keep,any
[ "$(wc -l < $out/errors.txt)" -eq 1 ]

# Each of these prints one part of the take on its standard input.
first_offset() { grep -m 1 OFFSET; }
first_channels() { grep -m 1 CHANNELS; }
nodes() { grep -E 'JOINT|End Site' | paste -s -d , -; }
last_row() { tail -n 1; }

# Converts the leg, and expects one of those parts of the result.
expect_leg() {
  part=$1 expected=$2
  shift 2
  $out/convert_take "$@" < samples/leg.bvh > $out/take.bvh 2> $out/errors.txt
  actual=$($part < $out/take.bvh | tr -d '\t')
  [ "$actual" = "$expected" ] || { echo "$*: expected $expected, but found $actual"; exit 1; }
}

# Each word means what it says, for the source and for the target. The hips are at (0, 90, 0).
expect_unit() {
  expect_leg first_offset "OFFSET 0 $2 0" "$1" y mm y xyz
  expect_leg first_offset "OFFSET 0 $3 0" cm y "$1" y xyz
}

expect_unit mm 90 900
expect_unit cm 900 90
expect_unit dm 9000 9
expect_unit m 90000 0.9
expect_unit in 2286 35.43307087
expect_unit ft 27432 2.952755906

expect_leg first_offset 'OFFSET 90 0 0' cm y cm x xyz
expect_leg first_offset 'OFFSET 0 0 90' cm y cm z xyz
expect_leg first_offset 'OFFSET -90 0 0' cm x cm y xyz
expect_leg first_offset 'OFFSET 0 0 -90' cm z cm y xyz

for order in xyz xzy yxz yzx zxy zyx; do
  channels=$(echo $order | tr xyz XYZ | sed 's/./ &rotation/g')
  expect_leg first_channels "CHANNELS 4 Xposition$channels" cm y cm y $order
done

expect_leg first_channels 'CHANNELS 4 Xposition Yrotation Xrotation Zrotation' cm y cm z keep,any
expect_leg first_channels 'CHANNELS 4 Xposition Xrotation Yrotation Zrotation' cm y cm z any,keep
expect_run samples/leg.bvh 2 "didn't expect \"xxy\"" cm y cm y xyz,xxy
for list in '' xyz, ,xyz xyz,,zxy; do
  expect_run samples/leg.bvh 2 "didn't expect \"\"" cm y cm y "$list"
done

expect_leg first_channels 'CHANNELS 4 Xposition Zrotation Xrotation Yrotation' \
  cm y cm y xyz --order Hips zyx --order 'Left Knee' yxz --order Hips keep,any
grep -q '^2.5 10 20 30 0 -45 0$' $out/take.bvh
expect_run samples/leg.bvh 1 "there's no joint named \"Left knee\"" \
  cm y cm y xyz --order 'Left knee' zxy
expect_run samples/leg.bvh 2 "--order needs a joint's name and a list" cm y cm y xyz --order Hips
expect_run samples/leg.bvh 2 "--order needs a joint's name and a list" cm y cm y xyz --order
expect_run samples/leg.bvh 2 "didn't expect \"\"" cm y cm y xyz --order Hips ''

# Each flag removes what it says.
expect_leg nodes 'JOINT Left Knee,End Site' cm y cm y xyz
expect_leg nodes 'End Site' cm y cm y xyz --remove 'Left Knee'
expect_leg nodes 'JOINT Left Knee' cm y cm y xyz --remove-end-sites
expect_run samples/leg.bvh 1 "there's no joint named \"Tail\"" \
  cm y m z xyz --remove 'Left Knee' --remove Tail --remove 'Left Knee'

# The last --decimals wins, wherever it is among the flags.
expect_leg last_row '2.5 14.1306 32.9453 11.2123 -45 0 0' cm y cm y xyz --decimals 4
expect_leg last_row '2.5 14.131 32.945 11.212 -45 0 0' cm y cm y xyz --decimals 4 --decimals 3
expect_leg last_row '2.5 14.130611 32.945302 11.212275 -45 0 0' cm y cm y xyz --decimals 6
expect_leg last_row '0.984 -10 20 30' cm y in z keep --decimals 3 --remove 'Left Knee'
expect_leg last_row '0.984 -10 20 30' cm y in z keep --remove 'Left Knee' --decimals 3
expect_run samples/leg.bvh 1 'frame 1: Left Knee would move 7.071 mm, which is over 0.1' \
  cm y cm y keep --decimals 0

# A take with no frames is measured in its rest pose, so its refusal names no frame.
sed 's/^Frames: 2/Frames: 0/; /^Frame Time/q' samples/leg.bvh > $out/bare.bvh
expect_run $out/bare.bvh 1 'Hips would move 100.000 mm, which is over 0.1' \
  cm y m y keep --decimals 0
expect_run $out/bare.bvh 0 'frames: 0, largest drift: 0.017557 mm' cm y in y keep --decimals 3

expect_run samples/leg.bvh 2 "--decimals needs a number from 0 to 6" cm y cm y keep --decimals
expect_run samples/leg.bvh 2 "didn't expect \"7\"" cm y cm y keep --decimals 7 --decimals 4
for word in 7 -1 2.5 04 four +4 / '' --remove-end-sites; do
  expect_run samples/leg.bvh 2 "didn't expect \"$word\"" cm y cm y keep --decimals "$word"
done

# A take that's larger than the caller's buffer is read and written whole.
sed 's/^Frames: 2/Frames: 20002/' samples/leg.bvh > $out/long.bvh
awk 'BEGIN { for (i = 0; i < 20000; i++) print "0 0 0 0 0" }' >> $out/long.bvh
expect_run $out/long.bvh 0 'frames: 20002, largest drift: 0.000000 mm' cm y cm y zxy
[ "$(wc -l < $out/take.bvh)" = "$(wc -l < $out/long.bvh)" ]

# A take that couldn't be written isn't reported as converted.
code=0
$out/convert_take cm y m z xyz < samples/leg.bvh >&- 2> $out/errors.txt || code=$?
[ "$code $(cat $out/errors.txt)" = "1 can't write the take" ]
