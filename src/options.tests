// These tests run the whole command, with the helpers in main.tests.
import server/scenarios { run_command, write_file }
import ./main {
  expect_nothing_saved, gray_frames, on_machine, outcome, two_pixels, with_square, write_shoot,
}

test "an option that's given twice takes its last value" with scenarios {
  on_machine(() => {
    write_file("a", "P6\n2 1\n255\ndddPPP")
    write_file("b", "P6\n2 1\n255\ndddQQQ")
    options = "--min-agreeing 3 --tolerance 200 --tolerance 0"
    (report, picture, map) = outcome(["a", "./a", "b"], options)
    expect report == "flagged 1 of 2 pixels, where fewer than 3 of 3 frames agree\n"
    expect picture == two_pixels("dddPPP") and map == two_pixels([0, 0, 0, 255, 0, 0])
  })
}

test "a mistake in the command line exits with 2" with scenarios {
  with_square(() => {
    arguments = each(
      "-o out -m map",
      "a -o out",
      "a -o out -m map --strip-rows 0",
      "a -o out -m map --tolerance 256",
      "a -o out -m map --min-agreeing 0",
      "a b -o out -m map --min-agreeing 3",
    )

    expect run_command(arguments).exit_code == 2
  })
}

test "any other choice is a mistake in the command line" with scenarios {
  with_square(() => {
    result = run_command("a -o out -m map --choose darkest")
    expect result.exit_code == 2 and result.stdout == "" and result.stderr.contains("--choose")
    expect_nothing_saved()
  })
}

test "a bad step, or more to agree than are used, is a mistake in the command line" with scenarios {
  (options, message) = each(
    ("--every 2 --min-agreeing 4", "--min-agreeing is more than the number of frames that --every"),
    ("--min-agreeing 7", "--min-agreeing is more than the number of frames (see --help)"),
    ("--every 0", "--every"),
    ("--every -1", "--every"),
    ("--every 1.5", "--every"),
    ("--every third", "--every"),
    ("--every", "--every"),
  )

  on_machine(() => {
    names = write_shoot(gray_frames("PPPPPP"))
    result = run_command("{names.join(" ")} -o out -m map {options}")
    expect result.exit_code == 2 and result.stdout == "" and result.stderr.contains(message)
    expect_nothing_saved()
  })
}
