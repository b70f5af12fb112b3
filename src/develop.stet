// Works down the frames a strip at a time, on every core, and saves the picture and the map.
import cores
import io
import ./frames { Frames }
import ./policy { Policy, map_max_value }
import ./ppm { Format }
import ./stack { stack }
import ./strip { lanes }

pub type StripRows = Int where it >= 1

// The memory for one core's strip, unless the user chooses a height or a single row takes more.
const strip_bytes = 32 << 20

// Finished strips wait to be written until their whole batch is done. With several for each core,
// little time is lost at a batch's end.
const strips_per_core = 4

pub fn default_strip_rows(frames: Frames) -> StripRows {
  format = frames.format
  row_bytes = format.width * format.depth().pixel_bytes * frames.count.round_up(lanes)
  max(strip_bytes / row_bytes, 1)
}

// Returns the number of flagged pixels. Each file is replaced whole or not at all, and the map goes
// first, so a new picture never appears beside an old picture's map.
pub fn develop(
  frames: Frames,
  policy: Policy,
  strip_rows: StripRows,
  picture: Path,
  map: Path,
) -> Size {
  format = frames.format
  first_rows = List.filled_by(format.height.ceil_div(strip_rows), index => index * strip_rows)
  var flagged: Size = 0
  io.save_with(picture, add_to_picture => io.save_with(map, add_to_map => {
    add_to_picture(format.header_text())
    add_to_map(Format { ..format, max_value: map_max_value }.header_text())
    for batch in first_rows.chunks(strips_per_core * cores.count()) {
      finished = cores.map(batch, first_row => {
        rows = min(strip_rows, format.height - first_row)
        stack(frames.read_strip(first_row, rows), format.max_value, policy)
      })

      for stacked in finished {
        add_to_picture(stacked.picture)
        add_to_map(stacked.map)
        flagged += stacked.flagged
      }
    }

    frames.refuse_changes()
  }))

  flagged
}
