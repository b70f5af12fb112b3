// empty-square FRAME... --out PICTURE --map MAP
//
// Exits with 1 if a frame can't be used or an output can't be saved, and with 2 for a mistake in
// the command line.
import cli
import io
import system
import ./develop { develop, strip_pixels_for }
import ./frames { BadFrame, Frames }
import ./options { Options }
import ./policy { Policy }
import ./stack { Counts }
import ./trial { are_all_there, are_used, open_used }
import ./vetting { are_apart, is_safe_to_replace, refuse_one_output, vet_names }

fn run(options: Options) {
  // Files are only changed by one call of `develop`, which has no photograph for an output.
  claim never uses files except [files.read, develop]
  claim before develop { not develop called }
  claim before develop(_, _, _, out, map, _) {
    are_apart(options.frames, out, map) and is_safe_to_replace(out) and is_safe_to_replace(map)
  }

  // No name is listed twice or leads to nothing, even among those that a trial skips.
  claim before develop(frames) {
    options.frames.all_distinct(frame => frame.text()) and are_all_there(options.frames, frames)
  }

  // The frames, the policy and the outputs are those of the command line.
  claim before develop(frames, policy, _, out, map, _) {
    are_used(frames, options.frames, options.step)
      and options.asks_for(policy, frames.count)
      and out == options.out.path()
      and map == options.map.path()
  }

  // So is the size of a strip, which is what limits the memory.
  claim before develop(frames, _, strip_pixels) {
    strip_pixels == strip_pixels_for(frames.format, frames.count, options.strip_rows)
  }

  // Unless the user asks for that, one frame of several is never enough to trust a pixel. So by
  // rules.no_agreement_is_flagged, a pixel where no two agree is red.
  claim before develop(frames, policy) {
    policy.min_agreeing >= 2 or frames.count == 1 or options.min_agreeing is some(1)
  }

  vet_names(options.frames, options.out, options.map)
  frames = open_used(options.frames, options.step)
  policy = options.policy(frames.count)
  strip_pixels = strip_pixels_for(frames.format, frames.count, options.strip_rows)
  counts = develop(frames, policy, strip_pixels, options.out.path(), options.map.path())

  // Two new names may turn out to be one file, through a link or on a disk that ignores case.
  refuse_one_output(options.out.path(), options.map.path())
  print_report(counts, frames, policy)
}

fn print_report(counts: Counts, frames: Frames, policy: Policy) {
  pixels = frames.format.width * frames.format.height
  Console.print(
    "flagged {counts.flagged.with_commas()} of {pixels.with_commas()} pixels, "
      + "where fewer than {policy.min_agreeing} of {frames.count} frames agree"
  )

  if policy.choose is :commonest {
    Console.print(
      "replaced: {counts.replaced.with_commas()}; close calls: {counts.close_calls.with_commas()}"
    )
  }
}

fn main() -> u8 {
  options = cli.read<Options>("empty-square") catch e { return cli.report(e) }
  run(options) catch failure {
    return match failure {
      cli.Error(error) => cli.report(error)
      io.Error(error) => io.report(1, "empty-square: {error}")
      BadFrame(frame) => {
        io.report(1, "empty-square: {frame.name}: {system.unquoted_line(frame.reason)}")
      }
    }
  }

  0
}
