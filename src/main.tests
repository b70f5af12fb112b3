// These tests run the real main on a simulated machine.
import file_details
import random
import server/scenarios {
  CommandResult, check_all_or_nothing, check_concurrent, read_file_bytes, run_command, write_file,
}
import ./color { Color }
import ./model { plain_stack }
import ./policy { ChoiceRule, Mode }
import ./ppm { Format }
import ./scenes { Low, Shoot, output_file, rgb }

const red = Color { red: 255, green: 0, blue: 0 }
const yellow = Color { red: 255, green: 255, blue: 0 }

fn gray(level: Int) -> Color { rgb(level, level, level) }

fn on_machine(scene: fn()) { scenarios.run(main, autostart: false, scene) }

// Three frames of two pixels. Someone passes the first pixel once, and the second is never still.
fn with_square(scene: fn()) {
  on_machine(() => {
    write_file("a", "P6 2 1 255\naaa000")
    write_file("b", "P6 2 1 255\n~0~PPP")
    write_file("c", "P6 2 1 255\neeezzz")
    scene()
  })
}

// An output that's the size of those frames.
fn two_pixels(raster: [u8]) -> List<u8> {
  concat(["P6\n# made by empty-square\n2 1\n255\n", raster])
}

// A frame of one row for each of these, which are its bytes.
fn row_frames(rows: [Str]) -> List<List<u8>> {
  rows.map(row => concat(["P6\n{row.size / 3} 1\n255\n", row]))
}

// A frame of one gray pixel for each character.
fn gray_frames(levels: Str) -> List<List<u8>> {
  levels.bytes.map(level => concat(["P6\n1 1\n255\n", [level; 3]]))
}

// Writes frame-1.ppm and so on, and returns their names.
fn write_shoot(files: [List<u8>]) -> List<Text> {
  names = List.filled_by(files.size, index => "frame-{index + 1}.ppm")
  for index, name in names { write_file(name, files[index]) }
  names
}

// What a good run prints and saves.
fn outcome(names: [Text], options: Str) -> (Text, List<u8>?, List<u8>?) {
  result = run_command("{names.join(" ")} -o out -m map {options}")
  expect result.exit_code == 0 and result.stderr == ""
  (result.stdout, read_file_bytes("out"), read_file_bytes("map"))
}

// Expects this report, and one row of picture and map, with the frames given forward or backward.
fn expect_stacked(files: [List<u8>], options: Str, report: Str, picture: [Color], map: [Color]) {
  format = Format { width: picture.size, height: 1, max_value: 255 }
  is_backward = each(false, true)
  on_machine(() => {
    var names = write_shoot(files)
    if is_backward { names.reverse() }
    (printed, saved_picture, saved_map) = outcome(names, options)
    expect printed == report
    expect saved_picture == output_file(format, picture) and saved_map == output_file(format, map)
  })
}

fn expect_nothing_saved() {
  expect read_file_bytes("out") is none and read_file_bytes("map") is none
}

test "a passer-by is removed, and a pixel that's never still is flagged" with scenarios {
  with_square(() => {
    expect run_command("a b c -o out -m map")
      == CommandResult { stdout: "flagged 1 of 2 pixels, where fewer than 2 of 3 frames agree\n" }
    expect read_file_bytes("out") == two_pixels("aaaPPP")
    expect read_file_bytes("map") == two_pixels([85, 85, 85, 255, 0, 0])
  })
}

test "mean mode averages only the samples that agree" with scenarios {
  with_square(() => {
    expect run_command("a b c -o out -m map --mode mean").exit_code == 0
    expect read_file_bytes("out") == two_pixels("cccPPP")
  })
}

test "the tolerance and the number that must agree can be chosen" with scenarios {
  with_square(() => {
    expect run_command("a b c -o out -m map --tolerance 49 --min-agreeing 3").exit_code == 0
    expect read_file_bytes("map") == two_pixels([0, 0, 0, 0, 0, 0])
    expect run_command("a b c -o out -m map --tolerance 48 --min-agreeing 3").exit_code == 0
    expect read_file_bytes("map") == two_pixels([255, 0, 0, 0, 0, 0])
  })
}

test "the commonest color shows through a crowd, if more than a fifth agree" with scenarios {
  with_square(() => {
    write_file("d", "P6 2 1 255\n!!!ZZZ")
    write_file("e", "P6 2 1 255\n!!!!!!")
    expect run_command("a b c d e -o out -m map --choose commonest --tolerance 0").exit_code == 0
    expect read_file_bytes("out") == two_pixels("!!!PPP")
    expect read_file_bytes("map") == two_pixels([255, 255, 0, 255, 0, 0])
  })
}

test "pavement that three frames of seven show is only found by commonest" with scenarios {
  rows = ["zzz", "!!!", "ZZZ", "xxx", "444", "yyy", "GGG"]
  (choose, report, pixel, mark) = each(
    (
      "commonest",
      "flagged 0 of 1 pixels, where fewer than 2 of 7 frames agree\nreplaced: 1; close calls: 0\n",
      gray(121),
      gray(146),
    ),
    ("middle", "flagged 1 of 1 pixels, where fewer than 4 of 7 frames agree\n", gray(90), red),
  )

  expect_stacked(row_frames(rows), "--choose {choose}", report, [pixel], [mark])
}

test "of two colors that are as common, the darker wins a close call" with scenarios {
  report = "flagged 0 of 1 pixels, where fewer than 2 of 5 frames agree\n"
    + "replaced: 1; close calls: 1\n"
  expect_stacked(gray_frames("x(Px("), "--choose commonest", report, [gray(40)], [yellow])
}

test "a red pixel is no close call, but counts as replaced" with scenarios {
  report = "flagged 1 of 1 pixels, where fewer than 3 of 5 frames agree\n"
    + "replaced: 1; close calls: 0\n"
  expect_stacked(
    gray_frames("x(Px("),
    "--choose commonest --min-agreeing 3",
    report,
    [gray(40)],
    [red],
  )
}

test "a coat of middle brightness gives way to the mean of two grays" with scenarios {
  report = "flagged 0 of 1 pixels, where fewer than 2 of 3 frames agree\n"
    + "replaced: 1; close calls: 0\n"
  expect_stacked(
    row_frames(["hhh", "~_e", "ddd"]),
    "--choose commonest --mode mean",
    report,
    [gray(102)],
    [gray(85)],
  )
}

test "neither a majority nor a pixel where nothing agrees is replaced" with scenarios {
  rows = ["xxxyyy", "(((!!!", "(((ccc", "xxxMMM", "(((777"]
  report = "flagged 1 of 2 pixels, where fewer than 2 of 5 frames agree\n"
    + "replaced: 0; close calls: 0\n"
  expect_stacked(
    row_frames(rows),
    "--choose commonest",
    report,
    [gray(40), gray(77)],
    [gray(102), red],
  )
}

test "with few frames, commonest still flags a pixel where no two agree" with scenarios {
  rows = ["(((ddd", "<<<ddd", "PPP(((", "dddFFF"]
  report = "flagged 1 of 2 pixels, where fewer than 2 of 4 frames agree\n"
    + "replaced: 1; close calls: 1\n"
  expect_stacked(
    row_frames(rows),
    "--choose commonest",
    report,
    [gray(60), gray(100)],
    [red, yellow],
  )
}

test "one frame is only enough for commonest if that's asked for, or it's alone" with scenarios {
  (options, flags, pixel, mark) = each(
    ("", "1 of 1 pixels, where fewer than 2 of 3", gray(100), red),
    ("--min-agreeing 1", "0 of 1 pixels, where fewer than 1 of 3", gray(100), gray(170)),
    ("--every 3", "0 of 1 pixels, where fewer than 1 of 1", gray(120), gray(0)),
  )

  report = "flagged {flags} frames agree\nreplaced: 0; close calls: 0\n"
  expect_stacked(gray_frames("xdP"), "--choose commonest {options}", report, [pixel], [mark])
}

test "a rival is more than twice the tolerance away" with scenarios {
  rows = ["HHH(((", "(((III", "HHH(((", "(((III", "HHH(((", "(((III"]
  report = "flagged 0 of 2 pixels, where fewer than 2 of 6 frames agree\n"
    + "replaced: 0; close calls: 1\n"
  expect_stacked(
    row_frames(rows),
    "--choose commonest",
    report,
    [gray(40), gray(40)],
    [gray(128), yellow],
  )
}

test "both lines of the report have commas" with scenarios {
  rows = ["x", "(", "P", "x", "("].map(byte => byte.repeat(3 * 1204))
  report = "flagged 0 of 1,204 pixels, where fewer than 2 of 5 frames agree\n"
    + "replaced: 1,204; close calls: 1,204\n"
  expect_stacked(
    row_frames(rows.map(row => row[..])),
    "--choose commonest",
    report,
    List.filled(1204, gray(40)),
    List.filled(1204, yellow),
  )
}

test "any other choice is a mistake in the command line" with scenarios {
  with_square(() => {
    result = run_command("a -o out -m map --choose darkest")
    expect result.exit_code == 2 and result.stdout == "" and result.stderr.contains("--choose")
    expect_nothing_saved()
  })
}

test "a trial uses the first frame and every Nth, and doesn't scale --min-agreeing" with scenarios {
  report = "flagged 0 of 1 pixels, where fewer than 3 of 3 frames agree\n"
  expect_stacked(
    gray_frames("d(<f~Me"),
    "--every 3 --min-agreeing 3",
    report,
    [gray(101)],
    [gray(0)],
  )
}

test "a majority is of the frames that are used" with scenarios {
  (step, report, mark) = each(
    (2, "flagged 1 of 1 pixels, where fewer than 2 of 3 frames agree\n", red),
    (1, "flagged 0 of 1 pixels, where fewer than 4 of 6 frames agree\n", gray(85)),
  )

  expect_stacked(gray_frames("(PPPxP"), "--every {step}", report, [gray(80)], [mark])
}

test "a step of the whole shoot or more uses just the first frame" with scenarios {
  step = each(3, 10, 65_536, Int.max_value())
  report = "flagged 0 of 1 pixels, where fewer than 1 of 1 frames agree\n"
  expect_stacked(gray_frames("(ZZ"), "--every {step}", report, [gray(40)], [gray(0)])
}

test "a trial can average the commonest color" with scenarios {
  report = "flagged 0 of 1 pixels, where fewer than 2 of 5 frames agree\n"
    + "replaced: 1; close calls: 1\n"
  options = "--every 2 --choose commonest --mode mean"
  expect_stacked(gray_frames("xP(PyP<PPP"), options, report, [gray(121)], [yellow])
}

test "a skipped frame may be damaged or of another size" with scenarios {
  files: List<Text> = [
    "P6\n2 1\n255\n222xxx",
    "not a picture\n",
    "P6\n1 1\n255\n222",
    "P6\n2 1\n255\n444ZZZ",
    "P6\n2 1\n255\nabc",
  ]

  report = "flagged 1 of 2 pixels, where fewer than 2 of 2 frames agree\n"
  expect_stacked(
    files.map(file => copy file.bytes),
    "--every 3",
    report,
    [gray(50), gray(90)],
    [gray(0), red],
  )
}

test "a name that leads to nothing fails a trial that would skip it" with scenarios {
  name = each("mean", "more-*.ppm")
  on_machine(() => {
    names = write_shoot(gray_frames("xP("))
    expect run_command("{names.join(" ")} -o out -m map --every 2 {name}") == CommandResult {
      exit_code: 1,
      stderr: "empty-square: \"{name}\": no such file or folder\n",
    }

    expect_nothing_saved()
  })
}

test "a bad step, or more to agree than are used, is a mistake in the command line" with scenarios {
  (options, message) = each(
    ("--every 2 --min-agreeing 4", "--min-agreeing is more than the number of frames that --every"),
    ("--min-agreeing 7", "--min-agreeing is more than the number of frames (see --help)"),
    ("--every 0", "--every"),
    ("--every -1", "--every"),
    ("--every 1.5", "--every"),
    ("--every third", "--every"),
    ("--every", "--every"),
  )

  on_machine(() => {
    names = write_shoot(gray_frames("PPPPPP"))
    result = run_command("{names.join(" ")} -o out -m map {options}")
    expect result.exit_code == 2 and result.stdout == "" and result.stderr.contains(message)
    expect_nothing_saved()
  })
}

test "any strip height and frame order gives the model's files" (
  shoot: Shoot,
  mode: Mode,
  choose: ChoiceRule,
  strip_rows: Low?,
) with scenarios {
  scene = shoot.scene()
  share = shoot.frames / (if choose is :middle { 2 } else { 5 }) + 1
  min_agreeing = if shoot.frames > 1 { max(share, 2) } else { 1 }
  expected = plain_stack(scene, Policy { mode, tolerance: 16, min_agreeing, choose })
  counts = expected.counts
  height = if strip_rows is some(rows) { "--strip-rows {rows}" } else { "" }
  on_machine(() => {
    var names = write_shoot(scene.files()), rng = random.new(shoot.seed)
    rng.shuffle(edit names)
    options = "--mode {mode.name} --choose {choose.name} {height}"
    result = run_command("{names.join(" ")} -o out -m map {options}")
    expect result.stdout.starts_with("flagged {counts.flagged} of ")
    expect result.stdout.ends_with(match choose {
      :middle => "frames agree\n"
      :commonest => "frames agree\nreplaced: {counts.replaced}; close calls: {counts.close_calls}\n"
    })

    expect read_file_bytes("out") == output_file(scene.format, expected.picture)
    expect read_file_bytes("map")
      == output_file(Format { ..scene.format, max_value: 255 }, expected.map)
  })
}

type SmallStep = Int where 1 <= it <= 12

// The names aren't padded, so frame-10 would come before frame-2 if they were sorted as plain text.
test "in any frame order, a trial is an ordinary run on the frames that it uses" (
  shoot: Shoot,
  mode: Mode,
  choose: ChoiceRule,
  step: SmallStep,
) with scenarios {
  options = "--mode {mode.name} --choose {choose.name}"
  on_machine(() => {
    var names = write_shoot(shoot.scene().files())
    var used = List<Text>()
    var rng = random.new(shoot.seed)
    for index, name in names {
      if index % step == 0 { used.push(name) } else { write_file(name, "damaged") }
    }

    rng.shuffle(edit names)
    trial = outcome(names, "{options} --every {step}")
    expect trial == outcome(used, options)
  })
}

test "a file with two names takes two places in the shoot" with scenarios {
  with_square(() => expect outcome(["c", "a", "b", "./a"], "--every 2") == outcome(["a", "b"], ""))
}

test "a frame that's listed twice is a mistake, even if a trial skips it" with scenarios {
  step = each(1, 6)
  on_machine(() => {
    names = write_shoot(gray_frames("ddd(("))
    expect run_command("{names.join(" ")} frame-4.ppm -o out -m map --every {step}")
      == CommandResult {
        exit_code: 2,
        stderr: "empty-square: \"frame-4.ppm\" is listed twice (see --help)\n",
      }

    expect_nothing_saved()
  })
}

test "an earlier output may be a frame" with scenarios {
  with_square(() => {
    expect run_command("a b c -o earlier -m map").exit_code == 0
    expect outcome(["earlier"], "").1 == two_pixels("aaaPPP")
  })
}

test "a strip may be taller than the frames" with scenarios {
  with_square(() => {
    expect run_command("a b c -o out -m map --strip-rows {Int.max_value()}").exit_code == 0
    expect read_file_bytes("out") == two_pixels("aaaPPP")
  })
}

test "a frame that can't be used is named, and nothing is saved" with scenarios {
  with_square(() => {
    write_file("jpeg", [0xff, 0xd8, 0xff])
    write_file("small", "P6 1 1 255\nrgb")
    (name, message) = each(
      ("gone", `"gone": no such file or folder`),
      ("jpeg", "jpeg: it isn't a binary PPM (P6) picture"),
      (
        "small",
        "small: it's 1x1 with values up to 255, but the first is 2x1 with values up to 255",
      ),
    )

    expect run_command("a {name} c -o out -m map")
      == CommandResult { exit_code: 1, stderr: "empty-square: {message}\n" }
    expect_nothing_saved()
  })
}

test "a mistake in the command line exits with 2" with scenarios {
  with_square(() => {
    arguments = each(
      "-o out -m map",
      "a -o out",
      "a -o out -m map --strip-rows 0",
      "a -o out -m map --tolerance 256",
      "a -o out -m map --min-agreeing 0",
      "a b -o out -m map --min-agreeing 3",
    )

    expect run_command(arguments).exit_code == 2
  })
}

test "an output can't be a frame or the other output" with scenarios {
  with_square(() => {
    outputs = each("-o b -m map", "-o out -m ./b", "-o out -m ./out")
    expect run_command("a b c {outputs}").exit_code == 2
    expect read_file_bytes("b") == "P6 2 1 255\n~0~PPP".bytes
    expect_nothing_saved()
  })
}

test "an output can't be a frame that a trial skips" with scenarios {
  with_square(() => {
    outputs = each("-o b -m map", "-o out -m ./b")
    result = run_command("a b c {outputs} --every 2")
    expect result.exit_code == 2 and result.stderr.contains("both a frame and an output")
    expect read_file_bytes("b") == "P6 2 1 255\n~0~PPP".bytes
    expect_nothing_saved()
  })
}

test "a frame that takes the place of a forgotten output's name is kept" with scenarios {
  outputs = each("-m map.ppm -o", "-o out.ppm -m")
  on_machine(() => {
    names = write_shoot(gray_frames("xP("))
    earlier = "P6\n# made by empty-square\n1 1\n255\nZZZ"
    write_file("out.ppm", earlier)
    expect run_command("{outputs} {names.join(" ")}") == CommandResult {
      exit_code: 2,
      stderr: "empty-square: \"frame-1.ppm\" would be replaced, but isn't marked as made by "
        + "empty-square: delete it, or choose another name (see --help)\n",
    }

    expect read_file_bytes("frame-1.ppm") == "P6\n1 1\n255\nxxx".bytes
    expect read_file_bytes("out.ppm") == earlier.bytes and read_file_bytes("map.ppm") is none
  })
}

test "a binary PPM is only replaced if it begins with both lines in full" with scenarios {
  (contents, is_kept) = each(
    ("P6\n2 1\n255\naaaPPP", true),  // an earlier version's output
    ("P6", true),
    ("P6\n# made by empty-square", true),
    ("P6\n# made by empty-squares\n1 1\n255\nrgb", true),
    ("P6 # made by empty-square\n1 1\n255\nrgb", true),
    ("P6\r\n# made by empty-square\r\n1 1\n255\nrgb", true),
    ("P6\n# retouched\n# made by empty-square\n1 1\n255\nrgb", true),
    ("P6\n# made by empty-square\n", false),
    ("P6\n# made by empty-square\n1 1\n255\nrgb", false),
    ("", false),
    ("P", false),
    ("P5\n1 1\n255\nv", false),
  )

  outputs = each("-o old -m new", "-o new -m old")
  with_square(() => {
    write_file("old", contents)
    result = run_command("a b c {outputs}")
    if is_kept {
      expect result.exit_code == 2 and result.stderr.starts_with(`empty-square: "old" would be`)
      expect read_file_bytes("old") == contents.bytes and read_file_bytes("new") is none
    } else {
      expect result.exit_code == 0 and read_file_bytes("old") != contents.bytes
    }
  })
}

test "an output that may be written but not read fails the run, and is kept" with scenarios {
  outputs = each("-o c -m new", "-o new -m c")
  with_square(() => {
    file_details.chmod("c", 0o200)
    expect run_command("a b {outputs}")
      == CommandResult { exit_code: 1, stderr: "empty-square: \"c\": access is denied\n" }
    file_details.chmod("c", 0o600)
    expect read_file_bytes("c") == "P6 2 1 255\neeezzz".bytes and read_file_bytes("new") is none
  })
}

test "a tolerance that reaches every sample leaves nothing flagged" with scenarios {
  (options, report, mark) = each(
    ("", "flagged 1 of 1 pixels, where fewer than 2 of 3 frames agree\n", red),
    ("--tolerance 40", "flagged 0 of 1 pixels, where fewer than 2 of 3 frames agree\n", gray(0)),
  )

  expect_stacked(gray_frames("xP("), options, report, [gray(80)], [mark])
}

test "a second run replaces the first one's outputs" with scenarios {
  with_square(() => {
    (_, old_picture, old_map) = outcome(["a", "b", "c"], "")
    expect old_picture == two_pixels("aaaPPP") and old_map == two_pixels([85, 85, 85, 255, 0, 0])

    (_, picture, map) = outcome(["c"], "")
    expect picture == two_pixels("eeezzz") and map == two_pixels([0, 0, 0, 0, 0, 0])
  })
}

test "damage that's found in the last strip leaves the old outputs" with scenarios {
  with_square(() => {
    write_file("tall", concat(["P6 1 40 98\n", "a".repeat(119), "z"]))
    write_file("out", "old picture")
    write_file("map", "old map")
    expect run_command("tall -o out -m map --strip-rows 1") == CommandResult {
      exit_code: 1,
      stderr: "empty-square: tall: it has a value above its maximum of 98\n",
    }

    expect read_file_bytes("out") == "old picture".bytes
    expect read_file_bytes("map") == "old map".bytes
  })
}

// The two files can't be replaced in one step, so this looks at each by itself.
test "whatever fails, each output is the old one or the new one" with scenarios {
  with_square(() => {
    write_file("out", "old picture")
    write_file("map", "old map")
    check_all_or_nothing("a b c -o out -m map", ignored_files: [each("out", "map")])
  })
}

test "two runs on the same frames don't disturb each other" with scenarios {
  with_square(() => check_concurrent("a b c -o out -m map", "c b -o out2 -m map2 --mode mean"))
}
