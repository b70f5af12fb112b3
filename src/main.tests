// These tests run the real main on a simulated machine. The tests of options, vetting, trial and
// commonest use the helpers here to do the same for their own features.
import random
import server/scenarios {
  CommandResult, check_all_or_nothing, check_concurrent, read_file_bytes, run_command, write_file,
}
import ./color { Color }
import ./model { plain_stack }
import ./policy { ChoiceRule, Mode }
import ./ppm { Format }
import ./scenes { Low, Shoot, output_file, rgb }

pub const red = Color { red: 255, green: 0, blue: 0 }
pub const yellow = Color { red: 255, green: 255, blue: 0 }

pub fn gray(level: Int) -> Color { rgb(level, level, level) }

pub fn on_machine(scene: fn()) { scenarios.run(main, autostart: false, scene) }

// Three frames of two pixels. Someone passes the first pixel once, and the second is never still.
pub fn with_square(scene: fn()) {
  on_machine(() => {
    write_file("a", "P6 2 1 255\naaa000")
    write_file("b", "P6 2 1 255\n~0~PPP")
    write_file("c", "P6 2 1 255\neeezzz")
    scene()
  })
}

// An output that's the size of those frames.
pub fn two_pixels(raster: [u8]) -> List<u8> {
  concat(["P6\n# made by empty-square\n2 1\n255\n", raster])
}

// A frame of one row for each of these, which are its bytes.
pub fn row_frames(rows: [Str]) -> List<List<u8>> {
  rows.map(row => concat(["P6\n{row.size / 3} 1\n255\n", row]))
}

// A frame of one gray pixel for each character.
pub fn gray_frames(levels: Str) -> List<List<u8>> {
  levels.bytes.map(level => concat(["P6\n1 1\n255\n", [level; 3]]))
}

// Writes frame-1.ppm and so on, and returns their names.
pub fn write_shoot(files: [List<u8>]) -> List<Text> {
  names = List.filled_by(files.size, index => "frame-{index + 1}.ppm")
  for index, name in names { write_file(name, files[index]) }
  names
}

// What a good run prints and saves.
pub fn outcome(names: [Text], options: Str) -> (Text, List<u8>?, List<u8>?) {
  result = run_command("{names.join(" ")} -o out -m map {options}")
  expect result.exit_code == 0 and result.stderr == ""
  (result.stdout, read_file_bytes("out"), read_file_bytes("map"))
}

// Expects this report, and one row of picture and map, with the frames given forward or backward.
pub fn expect_stacked(
  files: [List<u8>],
  options: Str,
  report: Str,
  picture: [Color],
  map: [Color],
) {
  format = Format { width: picture.size, height: 1, max_value: 255 }
  is_backward = each(false, true)
  on_machine(() => {
    var names = write_shoot(files)
    if is_backward { names.reverse() }
    (printed, saved_picture, saved_map) = outcome(names, options)
    expect printed == report
    expect saved_picture == output_file(format, picture) and saved_map == output_file(format, map)
  })
}

pub fn expect_nothing_saved() {
  expect read_file_bytes("out") is none and read_file_bytes("map") is none
}

// Runs that succeed.

test "a passer-by is removed, and a pixel that's never still is flagged" with scenarios {
  with_square(() => {
    expect run_command("a b c -o out -m map")
      == CommandResult { stdout: "flagged 1 of 2 pixels, where fewer than 2 of 3 frames agree\n" }
    expect read_file_bytes("out") == two_pixels("aaaPPP")
    expect read_file_bytes("map") == two_pixels([85, 85, 85, 255, 0, 0])
  })
}

test "mean mode averages only the samples that agree" with scenarios {
  with_square(() => {
    expect run_command("a b c -o out -m map --mode mean").exit_code == 0
    expect read_file_bytes("out") == two_pixels("cccPPP")
  })
}

test "16-bit frames give a 16-bit picture, and an 8-bit map" with scenarios {
  on_machine(() => {
    write_file("a", "P6\n2 1\n65535\ndddddddddddd")
    write_file("b", "P6\n2 1\n65535\ntttttttututu")
    (report, picture, map) = outcome(["a", "b"], "--mode mean")
    expect report == "flagged 1 of 2 pixels, where fewer than 2 of 2 frames agree\n"
    expect picture == output_file(Format { width: 2, height: 1, max_value: 65_535 }, [
      gray(27_756),
      gray(25_700),
    ])
    expect map == two_pixels([0, 0, 0, 255, 0, 0])
  })
}

test "a coat of middle brightness gives way to its stand-in" with scenarios {
  frames = row_frames(["OOO", "PPP", "|G-", "QQQ", "RRR"])
  report = "flagged 0 of 1 pixels, where fewer than 3 of 5 frames agree\n"
  expect_stacked(frames, "", report, [gray(81)], [gray(51)])
}

test "the tolerance and the number that must agree can be chosen" with scenarios {
  with_square(() => {
    expect run_command("a b c -o out -m map --tolerance 49 --min-agreeing 3").exit_code == 0
    expect read_file_bytes("map") == two_pixels([0, 0, 0, 0, 0, 0])
    expect run_command("a b c -o out -m map --tolerance 48 --min-agreeing 3").exit_code == 0
    expect read_file_bytes("map") == two_pixels([255, 0, 0, 0, 0, 0])
  })
}

test "a tolerance that reaches every sample leaves nothing flagged" with scenarios {
  (options, report, mark) = each(
    ("", "flagged 1 of 1 pixels, where fewer than 2 of 3 frames agree\n", red),
    ("--tolerance 40", "flagged 0 of 1 pixels, where fewer than 2 of 3 frames agree\n", gray(0)),
  )

  expect_stacked(gray_frames("xP("), options, report, [gray(80)], [mark])
}

test "the last strip may be short, and the headers may differ in length" with scenarios {
  on_machine(() => {
    write_file("a", "P6\n1 3\n255\nddd###ZZZ")
    write_file("b", "P6\n# from a camera\n1 3\n255\neee<<<[[[")
    write_file("c", `P6 1 3 255 (((xxx\\\`)
    format = Format { width: 1, height: 3, max_value: 255 }
    (report, picture, map) = outcome(["a", "b", "c"], "--mode mean --strip-rows 2")
    expect report == "flagged 1 of 3 pixels, where fewer than 2 of 3 frames agree\n"
    expect picture == output_file(format, [gray(101), gray(60), gray(91)])
    expect map == output_file(format, [gray(85), red, gray(0)])
  })
}

test "a strip may be taller than the frames" with scenarios {
  with_square(() => {
    expect run_command("a b c -o out -m map --strip-rows {Int.max_value()}").exit_code == 0
    expect read_file_bytes("out") == two_pixels("aaaPPP")
  })
}

test "any strip height and frame order gives the model's files" (
  shoot: Shoot,
  mode: Mode,
  choose: ChoiceRule,
  strip_rows: Low?,
) with scenarios {
  scene = shoot.scene()
  share = shoot.frames / (if choose is :middle { 2 } else { 5 }) + 1
  min_agreeing = if shoot.frames > 1 { max(share, 2) } else { 1 }
  expected = plain_stack(scene, Policy { mode, tolerance: 16, min_agreeing, choose })
  counts = expected.counts
  height = if strip_rows is some(rows) { "--strip-rows {rows}" } else { "" }
  on_machine(() => {
    var names = write_shoot(scene.files()), rng = random.new(shoot.seed)
    rng.shuffle(edit names)
    options = "--mode {mode.name} --choose {choose.name} {height}"
    result = run_command("{names.join(" ")} -o out -m map {options}")
    expect result.stdout.starts_with("flagged {counts.flagged} of ")
    expect result.stdout.ends_with(match choose {
      :middle => "frames agree\n"
      :commonest => "frames agree\nreplaced: {counts.replaced}; close calls: {counts.close_calls}\n"
    })

    expect read_file_bytes("out") == output_file(scene.format, expected.picture)
    expect read_file_bytes("map")
      == output_file(Format { ..scene.format, max_value: 255 }, expected.map)
  })
}

// Frames that can't be used.

test "a frame that can't be used is named, and nothing is saved" with scenarios {
  with_square(() => {
    write_file("jpeg", [0xff, 0xd8, 0xff])
    write_file("small", "P6 1 1 255\nrgb")
    (name, message) = each(
      ("gone", `"gone": no such file or folder`),
      ("jpeg", "jpeg: it isn't a binary PPM (P6) picture"),
      (
        "small",
        "small: it's 1x1 with values up to 255, but the first is 2x1 with values up to 255",
      ),
    )

    expect run_command("a {name} c -o out -m map")
      == CommandResult { exit_code: 1, stderr: "empty-square: {message}\n" }
    expect_nothing_saved()
  })
}

test "a frame of another shape, or with a value above its maximum, fails the run" with scenarios {
  (first, second, message) = each(
    ("P6\n2 1\n255\ndddPPP", "P6\n1 2\n255\ndddPPP", "b: it's 1x2 with values up to 255, but"),
    ("P6\n1 1\n100\nddd", "P6\n1 1\n100\ndde", "b: it has a value above its maximum of 100"),
  )

  on_machine(() => {
    write_file("a", first)
    write_file("b", second)
    result = run_command("a b -o out -m map")
    expect result.exit_code == 1 and result.stdout == "" and result.stderr.contains(message)
    expect_nothing_saved()
  })
}

test "damage that's found in the last strip leaves the old outputs" with scenarios {
  with_square(() => {
    write_file("tall", concat(["P6 1 40 98\n", "a".repeat(119), "z"]))
    write_file("out", "old picture")
    write_file("map", "old map")
    expect run_command("tall -o out -m map --strip-rows 1") == CommandResult {
      exit_code: 1,
      stderr: "empty-square: tall: it has a value above its maximum of 98\n",
    }

    expect read_file_bytes("out") == "old picture".bytes
    expect read_file_bytes("map") == "old map".bytes
  })
}

// Replacing the outputs.

test "a second run replaces the first one's outputs" with scenarios {
  with_square(() => {
    (_, old_picture, old_map) = outcome(["a", "b", "c"], "")
    expect old_picture == two_pixels("aaaPPP") and old_map == two_pixels([85, 85, 85, 255, 0, 0])

    (_, picture, map) = outcome(["c"], "")
    expect picture == two_pixels("eeezzz") and map == two_pixels([0, 0, 0, 0, 0, 0])
  })
}

// The two files can't be replaced in one step, so this looks at each by itself.
test "whatever fails, each output is the old one or the new one" with scenarios {
  with_square(() => {
    write_file("out", "old picture")
    write_file("map", "old map")
    check_all_or_nothing("a b c -o out -m map", ignored_files: [each("out", "map")])
  })
}

test "two runs on the same frames don't disturb each other" with scenarios {
  with_square(() => check_concurrent("a b c -o out -m map", "c b -o out2 -m map2 --mode mean"))
}
