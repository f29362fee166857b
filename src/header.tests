import ./samples { leg }

fn header_of(text: [u8]) -> Header {
  var input = Scanner.new(text)
  read_header(edit input)
}

fn summary(text: Str) -> List<Text> {
  header_of(text).nodes.map(node => {
    "{node.depth} {node.label()} {node.offset} {node.channels.map(c => c.name()).join(" ")}".trim()
  })
}

fn complaint(text: Str) -> Text {
  _ = header_of(text) catch problem {
    place = problem.place else panic("a bad header has a place")
    return "{place.line}:{place.column} {problem.message}"
  }

  "accepted"
}

test "the tree, the frame count and the frame time are read" {
  expect summary(leg) == [
    "0 Hips [0, 90, 0] Xposition Zrotation Xrotation Yrotation",
    "1 Left Knee [1.5, -40, 0.5] Xrotation",
    "2 End Site [0, -45, 0]",
  ]
  expect header_of(leg).frame_count == 2 and header_of(leg).frame_time == 0.04
}

test "other exporters' habits are accepted" {
  text = each(
    "\u{feff}{leg}",
    leg.replace("\n", "\r\n"),
    leg.replace("\n", "\r"),
    leg.replace("\n", " ").replace("0.04", "0.04 \t\n"),
    leg.replace("  ", "\t"),
    leg.replace("OFFSET 0 90 0", "OFFSET\t0\t90\u{c}0"),
    leg.replace("Hips\n", "Hips"),
    leg.replace("End Site", "End site").replace("Xrotation", "XROTATION"),
    leg.replace("Frames: 2", "Frames :2"),
  )

  expect summary(text) == summary(leg)
}

test "there may be several roots, and joints with no channels" {
  text = `HIERARCHY ROOT a:Hips { OFFSET 0 0 0 CHANNELS 0 } ROOT Pūkeko { OFFSET 1 2 3 }`
  expect summary("{text} MOTION Frames: 0 Frame Time: 0")
    == ["0 a:Hips [0, 0, 0]", "0 Pūkeko [1, 2, 3]"]
}

type NamePart = open | close | colon | space | keyword | byte(u8)

fn NamePart.bytes(self) -> List<u8> {
  match self {
    :open => concat(["\{"])
    :close => concat(["}"])
    :colon => concat([":"])
    :space => concat([" "])
    :keyword => concat(["OFFSET"])
    :byte(byte) => [byte]
  }
}

test "a name may be anything on one line, if its brace begins the next" (parts: List<NamePart>) {
  line = parts.flat_map(part => part.bytes()).filter(byte => byte is not '\r' | '\n')
  name = line.trim()
  if name.is_empty() { return }

  for gap in ["\n", "\r", "\r\n", " \t\n\t", "\n\n \r\n\u{c} "] {
    text = leg.bytes.replace("Left Knee\n  ", concat([name, gap]))
      .replace_first("Hips\n", concat([name, gap]))
    expect header_of(text).nodes.filter_map(node => node.name) == [copy name, copy name]
  }
}

test "otherwise a name stops at its first brace" {
  opening = each("Knee \{", "Knee\{", "Knee \{ \n\n")
  expect summary(leg.replace("Knee\n  \{", opening)) == summary(leg)
  expect complaint(leg.replace("Knee\n  \{", "\{1} \{")) == `6:15 expected "OFFSET", but found "1"`
}

test "a joint that's all on one line isn't lost in a name" {
  next = each("JOINT b", "End Site", "} ROOT b")
  closing = if next.contains("ROOT") { "" } else { "}" }
  text = """
    HIERARCHY ROOT r \{ OFFSET 0 0 0
    JOINT a \{ OFFSET 1 0 0 } {next}
    \{ OFFSET 2 0 0 } {closing} MOTION Frames: 0 Frame Time: 0
    """

  expect summary(text).size == 3 and summary(text) == summary(text.replace("\n", " "))
}

fn complaint_after(before: Str, after: Str) -> Text { complaint(leg.replace_first(before, after)) }

test complaint_after {
  "HIERARCHY", "<html>" => `1:1 expected "HIERARCHY", but found "<html>"`
  "Hips", ""            => `3:1 expected a joint's name, but found "{"`
  "90", "nan"           => `4:12 expected a number, but found "nan"`
  "90", "2e9"           => `4:12 expected a number no larger than a billion, but found "2e9"`
  "S 4", "S 7"          => `5:12 expected a count of channels from 0 to 6, but found "7"`
  "S 4", "S 3"          => `5:44 expected JOINT, End Site or }, but found "Yrotation"`
  "Xposition", "Xscale" => `5:14 expected a channel such as Xposition or Zrotation, but found "Xscale"`
  "Yrot", "Zrot"        => `5:44 expected a channel that isn't a repeat, but found "Zrotation"`
  "}\nMOTION", "MOTION" => `15:1 expected JOINT, End Site or }, but found "MOTION"`
  "MOTION", "}"         => `16:1 expected ROOT or MOTION, but found "}"`
  ": 2", ": -2"         => `17:9 expected a count of frames, but found "-2"`
  "0.04", "-1"          => `18:13 expected a time that isn't negative, but found "-1"`
  " 0.04", ""           => `18:12 expected a frame time, but found the end of the line`
  "0.04", "0.04 s"      => `18:18 expected the end of the line, but found "s"`
}

expect complaint("") == `1:1 expected "HIERARCHY", but found the end of the text`

test "lines are counted the same whatever ends them" {
  text = leg.replace("MOTION", "  ?").replace("\n", each("\n", "\r\n", "\r"))
  expect complaint(text).starts_with("16:3 ")
}

test "a message holds only a short and printable part of the input" {
  expect complaint("\u{1b}" + "a".repeat(99)).ends_with("found \"?{"a".repeat(39)}...\"")
}
