import ./reader { read_bvh }
import ./samples { Plan, leg }

test "a take is written in the usual layout" {
  expect write_bvh(read_bvh(leg)).utf8_lossy()
    == leg.replace("  ", "\t").replace("-4e1 +.5", "-40 0.5")
}

test "what's written reads back the same" (plan: Plan) {
  expect read_bvh(write_bvh(plan.animation())) == plan.animation()
}

test "a number is written exactly, and with no exponent" (number: Number) {
  expect decimal(number).to_float() == number and not decimal(number).has('e')
}

test decimal {
  -0.0    => "0"
  1e9     => "1000000000"
  -1.5e-7 => "-0.00000015"
}

test "a name that isn't UTF-8 keeps its bytes" {
  latin1: [u8] = ['G', 0xe9, 'n', 'o', 'u']
  expect write_bvh(read_bvh(leg.bytes.replace("Left Knee", latin1))).contains(latin1)
}

test "the tree is indented by up to 64 tabs" {
  joints = "JOINT a \{ OFFSET 0 0 0 ".repeat(70) + "} ".repeat(70)
  deep = read_bvh("HIERARCHY ROOT a \{ OFFSET 0 0 0 {joints} } MOTION Frames: 0 Frame Time: 1")
  expect write_bvh(deep).utf8_lossy().lines().map(line => line.count("\t")).max() == 64
}

test "a very deep tree is written in proportion to its size" {
  depth = 1000
  joints = "JOINT a \{ OFFSET 0 0 0 ".repeat(depth) + "} ".repeat(depth)
  deep = read_bvh("HIERARCHY ROOT a \{ OFFSET 0 0 0 {joints} } MOTION Frames: 0 Frame Time: 1")
  text = write_bvh(deep)
  expect text.size < 400 * depth and read_bvh(text) == deep
}
