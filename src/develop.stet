// Works down the frames a strip at a time, on every core, and saves the picture and the map.
import cores
import ./frames { Frames }
import ./output { Output }
import ./policy { Policy, map_max_value }
import ./ppm { Format }
import ./stack { Stacked, stack }
import ./strip { FrameCount, Strip }

pub type StripRows = Int where it >= 1
pub type StripPixels = Size where it >= 1

// How much of each frame a core reads at a time, unless the user chooses a height. With less, the
// calls to read start to cost time, and more only costs memory.
const read_bytes = 48 << 10

// With thousands of frames, a strip is cut down to this much memory, but not to less than a row.
const strip_bytes = 32 << 20

// Returns how many pixels of each frame make a strip. By default that needn't be whole rows.
pub fn strip_pixels(format: Format, frames: FrameCount, rows: StripRows?) -> StripPixels {
  if rows is some(height) { return min(height, format.height) * format.width }

  pixel_bytes = format.depth().pixel_bytes
  affordable = max(strip_bytes / (frames * pixel_bytes), format.width)
  min(min(read_bytes / pixel_bytes, affordable), format.width * format.height)
}

// Strips whose pixels are finished. Clearing a new one would take as long as reading into it.
locked port Spares = Shelf { borrow, give_back }

type Shelf { strips: List<Strip> = [] }

fn Shelf.borrow(edit self) -> Strip? { @strips.pop() }
fn Shelf.give_back(edit self, take strip: Strip) { @strips.push(strip) }

// What has been made of the strips so far.
type Progress { picture: Output, map: Output, flagged: Size = 0 }

fn Progress.add(edit self, take stacked: Stacked) {
  @picture.add(stacked.picture)
  @map.add(stacked.map)
  @flagged += stacked.flagged
}

// Returns the number of flagged pixels. Each file is replaced whole or not at all, and the map goes
// first, so a new picture never appears beside an old picture's map.
pub fn develop(
  frames: Frames,
  policy: Policy,
  strip_pixels: StripPixels,
  picture_path: Path,
  map_path: Path,
) -> Size {
  claim if succeeds { Frames.refuse_changes returned _ }

  var flagged: Size = 0
  Output.save(picture_path, (edit picture) => Output.save(map_path, (edit map) => {
    picture.add(frames.format.header_text())
    map.add(Format { ..frames.format, max_value: map_max_value }.header_text())
    start = Progress { picture: picture.take(), map: map.take() }
    var done = stack_strips(frames, policy, strip_pixels, start)
    frames.refuse_changes()
    (picture, map, flagged) = (done.picture.take(), done.map.take(), done.flagged)
  }))

  flagged
}

// Each core takes the next strip as it finishes one, and the results are added in order.
fn stack_strips(
  frames: Frames,
  policy: Policy,
  strip_pixels: StripPixels,
  take start: Progress,
) -> Progress {
  format = frames.format
  pixels = format.width * format.height
  first_pixels = List.filled_by(pixels.ceil_div(strip_pixels), index => index * strip_pixels)
  with Spares = Shelf {} {
    cores.fold(first_pixels, :in_order, start, first_pixel => {
      var strip = Spares.borrow() else Strip.new(frames.count, strip_pixels, format.depth())
      frames.read_strip(first_pixel, edit strip)
      stacked = stack(strip, format.max_value, policy)
      Spares.give_back(strip)
      stacked
    }, Progress.add)
  }
}
