// Works down the frames a strip at a time, on every core, and saves the picture and the map.
import cores
import file_changes { Writer }
import io
import ./color { Color }
import ./frames { Frames }
import ./output { Output, SyncBytes, usual_sync_bytes }
import ./policy { Policy, map_max_value }
import ./ppm { Format, color_from }
import ./rules { map_pixel, picture_pixel }
import ./stack { Counts, Stacked, stack }
import ./strip { FrameCount, Strip }

pub type StripRows = Int where it >= 1
pub type StripPixels = Size where it >= 1

// How much of each frame a core reads at a time, unless the user chooses a height. With less, the
// calls to read start to cost time, and more only costs memory.
const read_bytes = 48 << 10

// With thousands of frames, a strip is cut down to this much memory, but not to less than a row.
const strip_bytes = 32 << 20

// Returns how many pixels of each frame make a strip. By default that needn't be whole rows.
pub fn strip_pixels_for(format: Format, frames: FrameCount, rows: StripRows?) -> StripPixels {
  // Unless the user asks for more, a strip of all the frames is at most 32 MB, or one row.
  claim if rows is none {
    result <= format.width or result * frames * format.depth().pixel_bytes <= 32 << 20
  }

  // And however wide a row is, a strip has at most 48 KB of each frame.
  claim if rows is none { result * format.depth().pixel_bytes <= 48 << 10 }

  if rows is some(height) { return min(height, format.height) * format.width }

  pixel_bytes = format.depth().pixel_bytes
  affordable = max(strip_bytes / (frames * pixel_bytes), format.width)
  min(min(read_bytes / pixel_bytes, affordable), format.width * format.height)
}

// Returns where each strip begins. Each has `strip_pixels`, except that the last has what's left.
fn strip_starts(pixels: Size, strip_pixels: StripPixels) -> List<Size> {
  // Every pixel is in one strip, and no two strips overlap.
  claim every pixel in 0..pixels {
    index = pixel / strip_pixels
    index < result.size and result[index] <= pixel < result[index] + strip_pixels
  }

  claim every index, first in result { first == index * strip_pixels and first < pixels }

  List.filled_by(pixels.ceil_div(strip_pixels), index => index * strip_pixels)
}

// Strips whose pixels are finished. Clearing a new one would take as long as reading into it.
locked port Spares = Shelf { borrow, give_back }

type Shelf { strips: List<Strip> = [] }

fn Shelf.borrow(edit self) -> Strip? { @strips.pop() }
fn Shelf.give_back(edit self, take strip: Strip) { @strips.push(strip) }

// What was made of one strip, and where it belongs.
data Part { first_pixel: Size, pixels: Size, stacked: Stacked }

// What has been made of the strips so far.
type Progress {
  picture: Output,
  map: Output,
  sync_bytes: SyncBytes,
  pixels: Size = 0,
  counts: Counts = Counts {},
}

fn Progress.add(edit self, take part: Part) {
  // A proof can't follow the strips from core to core, so their order is checked as they arrive.
  require part.first_pixel == @pixels
  claim if succeeds { @pixels == old @pixels + part.pixels }
  claim if succeeds { @counts == (old @counts).plus(part.stacked.counts) }

  @picture.add(part.stacked.picture, @sync_bytes)
  @map.add(part.stacked.map, @sync_bytes)
  @pixels += part.pixels
  @counts = @counts.plus(part.stacked.counts)
}

// Returns the counts for the report. Each file is replaced whole or not at all, and the map goes
// first, so a new picture never appears beside an old picture's map.
pub fn develop(
  frames: Frames,
  policy: Policy,
  strip_pixels: StripPixels,
  picture_path: Path,
  map_path: Path,
  sync_bytes: SyncBytes = usual_sync_bytes,
) -> Counts {
  claim if succeeds { Frames.refuse_changes returned _ }

  // An output is only replaced once every strip has been read and added, and no frame has changed.
  claim before Disk.publish(_, _, _) { Frames.refuse_changes returned _ }
  claim before Frames.refuse_changes(_) { stack_strips returned _ }
  claim stack_strips.calls.size <= 1
  claim never uses Frames.read_strip except [stack_strips]

  // Neither is replaced until both are on the disk, so one can't be left out for lack of room.
  claim before Disk.publish(_, _, _) {
    after stack_strips(_, _, _, _) returned done {
      done.picture.is_synced() and done.map.is_synced()
    }
  }

  // Nor is either replaced after a write or a sync has failed, which may have lost some of it.
  claim before Disk.publish(_, _, _) { Writer.add never failed and Writer.sync never failed }

  // Every strip is of this size, and is made from these frames by this policy.
  claim before Strip.new(_, pixels, _) { pixels == strip_pixels }
  claim before make_part(used, rule, _, _) { rule == policy and used.are_named_like(frames) }

  // It writes no other files.
  claim before Output.save(path, _) { path == picture_path or path == map_path }
  claim never uses files except [files.read, Output.save, Output.add, Writer.sync]

  var counts = Counts {}
  Output.save(picture_path, (edit picture) => Output.save(map_path, (edit map) => {
    picture.add(frames.format.header_text())
    map.add(Format { ..frames.format, max_value: map_max_value }.header_text())
    start = Progress { picture: picture.take(), map: map.take(), sync_bytes }
    var done = stack_strips(frames, policy, strip_pixels, start)
    frames.refuse_changes()
    (picture, map, counts) = (done.picture.take(), done.map.take(), done.counts)

    // Each save would sync its own file, but the picture's only does so after the map is in place.
    picture.sync()
    map.sync()
  }))

  counts
}

// Each core takes the next strip as it finishes one, and the results are added in order.
fn stack_strips(
  frames: Frames,
  policy: Policy,
  strip_pixels: StripPixels,
  take start: Progress,
) -> Progress {
  format = frames.format
  pixels = format.width * format.height
  done = with Spares = Shelf {} {
    cores.fold(strip_starts(pixels, strip_pixels), :in_order, start, first_pixel => {
      var strip = Spares.borrow() else Strip.new(frames.count, strip_pixels, format.depth())
      part = make_part(frames, policy, first_pixel, edit strip)
      Spares.give_back(strip)
      part
    }, Progress.add)
  }

  if done.pixels != pixels { panic("the strips didn't cover the picture") }
  done
}

// The colors that the frames have at one pixel, if these are what their files hold.
spec fn samples_in(frames: Frames, files: [List<u8>], pixel: Int) -> [Color] {
  opaque

  require files.size == frames.count
  claim result.size == files.size
  claim every index in 0..files.size { result[index] == frames.color(index, files[index], pixel) }

  range_list(0, files.size).map(index => frames.color(index, files[index], pixel))
}

spec fn are_held(frames: Frames, files: [List<u8>]) -> Bool {
  files.size == frames.count
    and every index in 0..files.size { io.holds(frames.name(index), files[index]) }
}

// Reads and stacks the pixels from `first_pixel` on, as many as the strip has room for.
fn make_part(frames: Frames, policy: Policy, first_pixel: Size, edit strip: Strip) -> Part {
  spec format = frames.format
  spec depth = format.depth()
  claim never uses files except [files.read]
  claim if succeeds {
    result.first_pixel == first_pixel
      and result.pixels == min(old strip.capacity, format.width * format.height - first_pixel)
      and result.stacked.picture.size == result.pixels * depth.pixel_bytes
      and result.stacked.map.size == result.pixels * 3
  }

  // A pixel's bytes depend on what the files have at that pixel, and not on the strip that it's in.
  claim every files: List<List<u8>> {
    if succeeds and are_held(frames, files) {
      every pixel in 0..result.pixels {
        samples = samples_in(frames, files, first_pixel + pixel)
        color_from(result.stacked.picture, pixel * depth.pixel_bytes, depth)
            == picture_pixel(samples, policy, format.max_value)
          and color_from(result.stacked.map, pixel * 3, :one_byte)
            == map_pixel(samples, policy, format.max_value)
      }
    }
  }

  frames.read_strip(first_pixel, edit strip)
  prove every files: List<List<u8>> {
    if are_held(frames, files) {
      every pixel in 0..strip.pixels {
        strip.samples(pixel) == samples_in(frames, files, first_pixel + pixel)
      }
    }
  }

  Part { first_pixel, pixels: strip.pixels, stacked: stack(strip, frames.format.max_value, policy) }
}
