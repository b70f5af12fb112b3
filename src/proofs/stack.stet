// Why the stores, which overlap, leave each pixel's own bytes in its place.
part of stack

spec data Job { strip: Strip, top: u16, policy: Policy }

spec fn depth_of(bits: Int) -> Depth {
  if bits == 8 { :one_byte } else { :two_bytes }
}

spec fn fits(color: Color, depth: Depth) -> Bool {
  depth is :two_bytes or (color.red < 256 and color.green < 256 and color.blue < 256)
}

// The color in a word's three lowest bytes.
spec fn color_of(word: u32) -> Color {
  Color { red: u16(word & 255), green: u16((word >> 8) & 255), blue: u16((word >> 16) & 255) }
}

// The color was stored at `at`, and the bytes before it were left alone.
spec fn is_added(before: [u8], after: [u8], at: Int, depth: Depth, color: Color) -> Bool {
  after.size == before.size
    and 0 <= at <= after.size - depth.pixel_bytes
    and (every i in 0..at { after[i] == before[i] })
    and (not fits(color, depth) or color_from(after, at, depth) == color)
}

// The color and the mark that a tile's batches have for one of its pixels.
spec fn color_for(finished: [Finished], pixel: Int) -> Color {
  opaque

  if finished.size == 0 or pixel < 0 or pixel / finished.size >= lanes { return flag_color }
  color_in(finished[pixel % finished.size].colors, pixel / finished.size)
}

spec fn word_for(finished: [Finished], marks: [u32], pixel: Int) -> u32 {
  opaque

  if finished.size == 0 or pixel < 0 or pixel / finished.size >= lanes { return 0 }
  if finished[pixel % finished.size].is_close_call[pixel / finished.size] != 0 { return 0xffff }
  agreeing = finished[pixel % finished.size].agreeing[pixel / finished.size]
  if 1 <= agreeing <= marks.size { marks[Int(agreeing) - 1] } else { 0 }
}

spec fn was_replaced(finished: [Finished], pixel: Int) -> Bool {
  opaque

  if finished.size == 0 or pixel < 0 or pixel / finished.size >= lanes { return false }
  finished[pixel % finished.size].is_replaced[pixel / finished.size] != 0
}

// The counts went up by those of a tile's first few pixels.
spec fn adds_counts(
  before: Counts,
  after: Counts,
  finished: [Finished],
  marks: [u32],
  pixels: Int,
) -> Bool {
  all = range_list(0, pixels)
  after.flagged == before.flagged + all.count(pixel => word_for(finished, marks, pixel) == 255)
    and after.replaced == before.replaced + all.count(pixel => was_replaced(finished, pixel))
    and after.close_calls
      == before.close_calls + all.count(pixel => word_for(finished, marks, pixel) == 0xffff)
}

// These bytes begin with a tile's first few pixels.
spec fn are_stored<bits>(
  picture: [u8],
  map: [u8],
  finished: [Finished],
  marks: [u32],
  pixels: Int,
) -> Bool {
  opaque

  every pixel in 0..pixels {
    color = color_for(finished, pixel)
    (not fits(color, depth_of(bits))
        or color_from(picture, pixel * (3 * bits / 8), depth_of(bits)) == color)
      and color_from(map, pixel * 3, :one_byte) == color_of(word_for(finished, marks, pixel))
  }
}

proof fn stores_pixel<bits>(
  old_picture: [u8],
  old_map: [u8],
  picture: [u8],
  map: [u8],
  finished: [Finished],
  marks: [u32],
  pixel: Size,
) {
  spec (size, depth) = (3 * bits / 8, depth_of(bits))

  require are_stored<bits>(old_picture, old_map, finished, marks, pixel)
  require is_added(old_picture, picture, pixel * size, depth, color_for(finished, pixel))
  require is_added(old_map, map, pixel * 3, :one_byte, color_of(word_for(finished, marks, pixel)))

  claim are_stored<bits>(picture, map, finished, marks, pixel + 1)
}

// What `put_tile` does.
spec fn is_put<bits>(
  before: Stacked,
  after: Stacked,
  first_pixel: Size,
  pixels_left: Size,
  finished: [Finished],
  marks: [u32],
) -> Bool {
  (start, map_start, pixels) = (first_pixel * (3 * bits / 8), first_pixel * 3, 512 / bits)
  after.picture.size == before.picture.size
    and after.map.size == before.map.size
    and start + 194 <= after.picture.size
    and map_start + 3 * pixels + 2 <= after.map.size
    and after.picture[..start] == before.picture[..start]
    and after.map[..map_start] == before.map[..map_start]
    and adds_counts(before.counts, after.counts, finished, marks, min(pixels, pixels_left))
    and are_stored<bits>(
      after.picture[start..][..194],
      after.map[map_start..][..3 * pixels + 2],
      finished,
      marks,
      pixels,
    )
}

spec fn are_marks(marks: [u32], job: Job) -> Bool {
  marks.size == job.strip.frames and every index in 0..marks.size {
    marks[index] < 1 << 24 and color_of(marks[index]) == mark_for(index + 1, marks.size, job.policy)
  }
}

// A lane has the answer for these samples.
spec fn Finished.has(self, lane: Lane, samples: [Color], policy: Policy, top: u16) -> Bool {
  is_color(@colors, lane, picture_pixel(samples, policy, top))
    and @agreeing[lane] == inliers(samples, policy, top).size
    and (@is_replaced[lane] != 0) == is_replaced(samples, policy, top)
    and (@is_close_call[lane] != 0) == rules.is_close_call(samples, policy, top)
}

// A lane has the answer for one of the strip's pixels.
spec fn is_finished(finished: Finished, lane: Lane, job: Job, pixel: Int) -> Bool {
  finished.has(lane, job.strip.samples(pixel), job.policy, job.top)
}

spec fn has_pixel<bits>(stacked: Stacked, job: Job, pixel: Int) -> Bool {
  samples = job.strip.samples(pixel)
  color_from(stacked.picture, pixel * (3 * bits / 8), depth_of(bits))
      == picture_pixel(samples, job.policy, job.top)
    and color_from(stacked.map, pixel * 3, :one_byte) == map_pixel(samples, job.policy, job.top)
}

// The first few pixels are done. Any past the end of the strip are stored, but not counted.
spec fn has_pixels<bits>(stacked: Stacked, job: Job, pixels: Int) -> Bool {
  opaque

  stacked.counts.are_of(job.strip, job.top, job.policy, min(pixels, job.strip.pixels))
    and every pixel in 0..pixels { has_pixel<bits>(stacked, job, pixel) }
}

proof fn finished_pixel<bits>(
  job: Job,
  first_pixel: Size,
  finished: [Finished],
  marks: [u32],
  pixel: Int,
) {
  spec (batches, samples) = (32 / bits, job.strip.samples(first_pixel + pixel))

  require finished.size == batches, 0 <= pixel < 512 / bits, are_marks(marks, job)
  require job.strip.depth == depth_of(bits)
  require is_finished(finished[pixel % batches], pixel / batches, job, first_pixel + pixel)

  claim color_for(finished, pixel) == picture_pixel(samples, job.policy, job.top)
  claim fits(color_for(finished, pixel), depth_of(bits))
  claim color_of(word_for(finished, marks, pixel)) == map_pixel(samples, job.policy, job.top)
  claim (word_for(finished, marks, pixel) == 255)
    == (map_pixel(samples, job.policy, job.top) == flag_color)
  claim (word_for(finished, marks, pixel) == 0xffff)
    == (map_pixel(samples, job.policy, job.top) == close_call_color)
  claim was_replaced(finished, pixel) == is_replaced(samples, job.policy, job.top)

  rules.some_sample_agrees(samples, job.policy, job.top)
  if bits == 8 { picture_stays_in_range(samples, job.policy, job.top, 255) }
}

proof fn adds_tile<bits>(
  before: Stacked,
  after: Stacked,
  job: Job,
  first_pixel: Size,
  finished: [Finished],
  marks: [u32],
) {
  spec (batches, pixels, size, depth) = (32 / bits, 512 / bits, 3 * bits / 8, depth_of(bits))

  require finished.size == batches, are_marks(marks, job), first_pixel < job.strip.pixels
  require job.strip.depth == depth, has_pixels<bits>(before, job, first_pixel)
  require is_put<bits>(before, after, first_pixel, job.strip.pixels - first_pixel, finished, marks)
  require every batch in 0..batches {
    every k in 0..lanes {
      is_finished(finished[batch], k, job, first_pixel + k * batches + batch)
    }
  }

  claim has_pixels<bits>(after, job, first_pixel + pixels)

  picture = after.picture[first_pixel * size..][..194]
  map = after.map[first_pixel * 3..][..3 * pixels + 2]
  unfold are_stored<bits>(picture, map, finished, marks, pixels)

  prove every pixel in 0..first_pixel + pixels { has_pixel<bits>(after, job, pixel) } by {
    if pixel < first_pixel {} else {
      at = pixel - first_pixel
      finished_pixel<bits>(job, first_pixel, finished, marks, at)
    }
  }

  counts_tile<bits>(job, first_pixel, finished, marks, min(pixels, job.strip.pixels - first_pixel))
}

proof fn counts_tile<bits>(
  job: Job,
  first_pixel: Size,
  finished: [Finished],
  marks: [u32],
  pixels: Int,
) {
  spec batches = 32 / bits

  require finished.size == batches, 0 <= pixels <= 512 / bits, are_marks(marks, job)
  require job.strip.depth == depth_of(bits)
  require every pixel in 0..512 / bits {
    is_finished(finished[pixel % batches], pixel / batches, job, first_pixel + pixel)
  }

  spec (earlier, tile, both) =
    (range_list(0, first_pixel), range_list(0, pixels), range_list(0, first_pixel + pixels))
  spec (strip, policy, top) = (job.strip, job.policy, job.top)
  claim both.count(pixel => map_pixel(strip.samples(pixel), policy, top) == flag_color)
    == earlier.count(pixel => map_pixel(strip.samples(pixel), policy, top) == flag_color)
      + tile.count(pixel => word_for(finished, marks, pixel) == 255)
  claim both.count(pixel => is_replaced(strip.samples(pixel), policy, top))
    == earlier.count(pixel => is_replaced(strip.samples(pixel), policy, top))
      + tile.count(pixel => was_replaced(finished, pixel))
  claim both.count(pixel => map_pixel(strip.samples(pixel), policy, top) == close_call_color)
    == earlier.count(pixel => map_pixel(strip.samples(pixel), policy, top) == close_call_color)
      + tile.count(pixel => word_for(finished, marks, pixel) == 0xffff)

  if pixels > 0 {
    counts_tile<bits>(job, first_pixel, finished, marks, pixels - 1)
    finished_pixel<bits>(job, first_pixel, finished, marks, pixels - 1)
  }
}

proof fn drops_padding<bits>(padded: Stacked, stacked: Stacked, job: Job, pixels: Int) {
  spec (strip, size) = (job.strip, 3 * bits / 8)

  require strip.depth == depth_of(bits),
    pixels >= strip.pixels,
    has_pixels<bits>(padded, job, pixels)
  require padded.picture.size >= pixels * size, padded.map.size >= pixels * 3
  require stacked.picture == padded.picture[..strip.pixels * size]
  require stacked.map == padded.map[..strip.pixels * 3], stacked.counts == padded.counts

  claim stacked.is_made_of(strip, job.top, job.policy)

  unfold has_pixels<bits>(padded, job, pixels)
}
