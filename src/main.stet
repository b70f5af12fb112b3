// empty-square FRAME... --out PICTURE --map MAP
//
// Exits with 1 if a frame can't be used or an output can't be saved, and with 2 for a mistake in
// the command line.
import cli
import io
import system
import ./develop { StripRows, develop, strip_pixels_for }
import ./frames { BadFrame, Frames, room_for_open_files }
import ./policy { ChoiceRule, Mode, Policy }
import ./strip { FrameCount }
import ./trial { Step, used_frames }
import ./vetting { are_apart, is_safe_to_replace, refuse_one_output, vet_names }

// Removes passers-by from aligned photographs. All files are binary PPM, of 8 or 16 bits.
data Options {
  frames: FrameFiles,
  out: cli.File,  // where to save the clean picture
  map: cli.File,  // where to save the map of disagreement, with flagged pixels in red
  mode: Mode = :median,  // keep the chosen sample, or average those that agree with it
  choose: ChoiceRule = :middle,  // commonest sees through a denser crowd, but is slower
  tolerance: u8 = 16,  // how far a channel may differ and still agree, out of 255
  // flag a pixel if fewer frames agree (default: more than half, or with commonest, more than a
  // fifth and at least 2)
  min_agreeing: FrameCount?,
  strip_rows: StripRows?,  // rows of each frame that a core reads at a time (default: 48 KB)
  step: Step = 1,          // for a trial, use the first frame by name and every Nth after it
}
  where (min_agreeing else 1) <= frames.size, "--min-agreeing is more than the number of frames",
    (min_agreeing else 1) <= frames.size.ceil_div(step),
    "--min-agreeing is more than the number of frames that --every uses"

type FrameFiles = List<cli.File> where 1 <= it.size <= 65_535, "give from 1 to 65,535 frames"

Options is cli.Cli {
  frames as "FRAME",
  out as "-o --out PICTURE",
  map as "-m --map MAP",
  mode as "--mode",
  choose as "--choose",
  step as "--every N"
}

// A trial doesn't open the frames that it skips, so a stray word could pass for one of those.
fn refuse_missing(frames: [cli.File]) {
  for frame in frames {
    if io.stat(frame.path()) is none { fail io.error(frame.path(), :missing) }
  }
}

fn run(options: Options) {
  claim before develop(_, _, _, out, map, _) { are_apart(options.frames, out, map) }
  claim never uses files except [files.read, develop]

  // No photograph is replaced, listed or not. Both outputs are looked at before the first write.
  claim before develop(_, _, _, out, map, _) { is_safe_to_replace(out) and is_safe_to_replace(map) }
  claim before develop(_, _, _, _, _, _) { not develop called }

  // No name is listed twice, even among those that a trial skips.
  claim before develop(_, _, _, _, _, _) { options.frames.all_distinct(frame => frame.text()) }

  // Every name leads to something. Either all of the frames were opened, or each was looked up.
  claim before develop(frames, _, _, _, _, _) {
    frames.count == options.frames.size
      or every frame in options.frames { io.stat(frame.path()) returned some(_) }
  }

  // The frames, the outputs and the policy are those of the command line.
  claim before develop(frames, policy, _, out, map, _) {
    used = used_frames(options.frames, options.step)
    frames.count == used.size
      and (every index, frame in used { frames.name(index) == frame.path().display() })
      and out == options.out.path()
      and map == options.map.path()
      and policy.mode == options.mode
      and policy.tolerance == options.tolerance
      and policy.choose == options.choose
      and policy.min_agreeing
        == (options.min_agreeing else max(
          frames.count / (if options.choose is :middle { 2 } else { 5 }) + 1,
          min(frames.count, 2),
        ))
  }

  // So is the height of a strip, which is what limits the memory.
  claim before develop(frames, _, strip_pixels, _, _, _) {
    strip_pixels == strip_pixels_for(frames.format, frames.count, options.strip_rows)
  }

  // Unless the user asks for that, one frame of several is never enough to trust a pixel. So by
  // rules.no_agreement_is_flagged, a pixel where no two agree is red.
  claim before develop(frames, policy, _, _, _, _) {
    policy.min_agreeing >= 2 or frames.count == 1 or options.min_agreeing is some(1)
  }

  vet_names(options.frames, options.out, options.map)
  if options.step > 1 { refuse_missing(options.frames) }
  paths = used_frames(options.frames, options.step).map(file => file.path())
  frames = Frames.open(paths, room_for_open_files())
  min_agreeing = options.min_agreeing else options.choose.usual_min_agreeing(frames.count)
  policy = Policy {
    mode: options.mode,
    tolerance: options.tolerance,
    min_agreeing,
    choose: options.choose,
  }

  strip_pixels = strip_pixels_for(frames.format, frames.count, options.strip_rows)
  counts = develop(frames, policy, strip_pixels, options.out.path(), options.map.path())

  // Two new names may turn out to be one file, through a link or on a disk that ignores case.
  refuse_one_output(options.out.path(), options.map.path())

  pixels = frames.format.width * frames.format.height
  Console.print(
    "flagged {counts.flagged.with_commas()} of {pixels.with_commas()} pixels, "
      + "where fewer than {min_agreeing} of {frames.count} frames agree"
  )

  if policy.choose is :commonest {
    Console.print(
      "replaced: {counts.replaced.with_commas()}; close calls: {counts.close_calls.with_commas()}"
    )
  }
}

fn main() -> u8 {
  options = cli.read<Options>("empty-square") catch e { return cli.report(e) }
  run(options) catch failure {
    return match failure {
      cli.Error(error) => cli.report(error)
      io.Error(error) => io.report(1, "empty-square: {error}")
      BadFrame(frame) => {
        io.report(1, "empty-square: {frame.name}: {system.unquoted_line(frame.reason)}")
      }
    }
  }

  0
}
