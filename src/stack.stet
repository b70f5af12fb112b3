// Turns a strip of every frame into the same strip of the picture and of the map.
part proofs/stack

import ./agreement
import ./choice { Chooser }
import ./color { Color }
import ./commonest { close_calls, prefer_commonest }
import ./planes { Lane, Row, all_or_none, lanes, row_of, zeros }
import ./policy { Policy, close_call_color, flag_color }
import ./ppm { Depth, MaxValue, color_from }
import ./rules { inliers, is_replaced, map_pixel, mark_for, picture_pixel, picture_stays_in_range }
import ./strip { Strip, tile_bytes }
import ./tile {
  Colors, Samples, Tile, batches, color_at, color_in, everyone_is_each_frame, is_color,
}

// The picture's and the map's pixels, as their files store them, and what the report says of them.
pub data Stacked { picture: List<u8>, map: List<u8>, counts: Counts }

// How many pixels are red, had their choice replaced by a commoner color, and are yellow.
pub data Counts { flagged: Size = 0, replaced: Size = 0, close_calls: Size = 0 }

pub inline fn Counts.plus(self, other: Counts) -> Counts {
  claim result.flagged == @flagged + other.flagged
  claim result.replaced == @replaced + other.replaced
  claim result.close_calls == @close_calls + other.close_calls

  Counts {
    flagged: @flagged + other.flagged,
    replaced: @replaced + other.replaced,
    close_calls: @close_calls + other.close_calls,
  }
}

// A batch's pixels of the picture, and how many frames agree with each. The last two rows are
// masks, with all ones for yes and 0 for no.
data Finished {
  colors: Colors,
  agreeing: Row,
  is_replaced: Row = zeros,
  is_close_call: Row = zeros,
}

// Each pixel's bytes are what src/rules.stet makes of that pixel's samples, and there are no
// others.
pub spec fn Stacked.is_made_of(self, strip: Strip, top: u16, policy: Policy) -> Bool {
  @picture.size == strip.pixels * strip.depth.pixel_bytes
    and @map.size == strip.pixels * 3
    and @counts.are_of(strip, top, policy, strip.pixels)
    and every pixel in 0..strip.pixels {
      color_from(@picture, pixel * strip.depth.pixel_bytes, strip.depth)
          == picture_pixel(strip.samples(pixel), policy, top)
        and color_from(@map, pixel * 3, :one_byte) == map_pixel(strip.samples(pixel), policy, top)
    }
}

// Whether these are the counts of a strip's first few pixels.
pub spec fn Counts.are_of(self, strip: Strip, top: u16, policy: Policy, pixels: Int) -> Bool {
  all = range_list(0, pixels)
  @flagged == all.count(pixel => map_pixel(strip.samples(pixel), policy, top) == flag_color)
    and @replaced == all.count(pixel => is_replaced(strip.samples(pixel), policy, top))
    and @close_calls
      == all.count(pixel => map_pixel(strip.samples(pixel), policy, top) == close_call_color)
}

pub fn stack(strip: Strip, max_value: MaxValue, policy: Policy) -> Stacked {
  claim result.is_made_of(strip, max_value, policy)
  claim never panics

  match strip.depth {
    :one_byte => stack_tiles<8>(strip, max_value, policy)
    :two_bytes => stack_tiles<16>(strip, max_value, policy)
  }
}

// A pixel is stored as a whole word, which is up to this much too long. The next pixel overwrites
// the spare bytes.
const spare_bytes = 2

// This isn't `simd`, so that the large vector loops aren't all inlined into it, which makes them
// slow to compile.
fn stack_tiles<bits>(strip: Strip, max_value: MaxValue, policy: Policy) -> Stacked {
  proved require strip.depth == depth_of(bits)
  claim result.is_made_of(strip, max_value, policy)

  spec job = Job { strip, top: max_value, policy }
  var tile = Tile.new<bits>(strip.frames)
  var chooser = Chooser.new<bits>(strip.frames, policy.tolerance_for(max_value), max_value / 255)
  marks = List.filled_by(strip.frames, index => word_of(policy.map_color(index + 1, strip.frames)))
  tile_pixels = lanes * batches(bits)
  padded_pixels = strip.pixels.round_up(tile_pixels)
  var stacked = Stacked {
    picture: List.filled(padded_pixels * strip.depth.pixel_bytes + spare_bytes, 0),
    map: List.filled(padded_pixels * 3 + spare_bytes, 0),
    counts: Counts {},
  }

  var finished = [Finished { colors: [zeros; 3], agreeing: zeros }; 32 / bits]
  for index in 0..padded_pixels / tile_pixels {
    // The earlier tiles' pixels are right, and no later store reaches back to them.
    invariant has_pixels<bits>(stacked, job, index * tile_pixels)

    first_pixel = index * tile_pixels
    tile.load(strip, first_pixel)
    for batch in 0..batches(bits) {
      invariant every done in 0..batch {
        every k in 0..lanes {
          is_finished(finished[done], k, job, first_pixel + k * batches(bits) + done)
        }
      }

      samples = tile.samples(batch)
      finished[batch] = finish(samples, max_value, policy, edit chooser)
      prove every k in 0..lanes {
        is_finished(finished[batch], k, job, first_pixel + k * batches(bits) + batch)
      } by {
        prove samples.of(k) == strip.samples(first_pixel + k * batches(bits) + batch)
      }
    }

    prove every batch in 0..32 / bits {
      every k in 0..lanes {
        is_color(finished[batch].colors, k, color_in(finished[batch].colors, k))
          and 1 <= finished[batch].agreeing[k] <= marks.size
      }
    } by {
      pixel = first_pixel + k * batches(bits) + batch
      prove is_finished(finished[batch], k, job, pixel)
      rules.some_sample_agrees(strip.samples(pixel), policy, max_value)
    }

    spec before = stacked
    stacked.put_tile<bits>(first_pixel, strip.pixels - first_pixel, finished, marks)
    proof adds_tile<bits>(before, stacked, job, first_pixel, finished, marks)
  }

  spec padded = stacked
  stacked.picture.truncate(strip.pixels * strip.depth.pixel_bytes)
  stacked.map.truncate(strip.pixels * 3)
  proof drops_padding<bits>(padded, stacked, job, padded_pixels)
  stacked
}

fn finish<bits>(
  samples: Samples<bits>,
  max_value: MaxValue,
  policy: Policy,
  edit chooser: Chooser<bits>,
) -> Finished {
  spec tolerance = rules.tolerance_of(policy, max_value)

  proved require chooser.agreeing.size == samples.everyone.size
  proved require chooser.tolerance == tolerance, chooser.window == min(max_value / 255, tolerance)
  claim never panics
  claim chooser.tolerance == old chooser.tolerance and chooser.window == old chooser.window
  claim chooser.agreeing.size == old chooser.agreeing.size
  claim every k in 0..lanes { result.has(k, samples.of(k), policy, max_value) }

  prove every k in 0..lanes {
    all = samples.of(k)
    first = rules.first_choice(all, policy, max_value)
    agreeing = inliers(all, policy, max_value).size
    all.size == samples.frames
      and all.has(first)
      and all.has(rules.final_choice(all, policy, max_value))
      and 1 <= agreeing <= samples.frames
      and agreeing >= rules.support(all, first, tolerance)
      and is_replaced(all, policy, max_value) == (agreeing > rules.support(all, first, tolerance))
  } by {
    everyone_is_each_frame(samples, k)
    rules.first_choice_is_a_peer(samples.of(k), tolerance, chooser.window)
    rules.some_sample_agrees(samples.of(k), policy, max_value)
  }

  firsts = chooser.first_choices(samples)
  prove every k in 0..lanes {
    color_in(firsts.colors, k) == rules.first_choice(samples.of(k), policy, max_value)
  }

  var finished = match policy.choose {
    :middle => Finished { colors: firsts.colors, agreeing: firsts.agreeing }
    :commonest => {
      choices = prefer_commonest(samples, firsts, edit chooser)
      Finished {
        colors: choices.colors,
        agreeing: choices.agreeing,
        // A choice is only replaced by one that more frames agree with.
        is_replaced: row_of(k => all_or_none(choices.agreeing[k] > firsts.agreeing[k])),
        is_close_call: close_calls(samples, choices, chooser.tolerance, policy.min_agreeing),
      }
    }
  }

  if policy.mode is :mean { finished.colors = agreement.mean(samples, chooser.agreeing) }
  finished
}

// `marks` has the map's pixel for each number of frames that could agree, from 1 up. Pixels from
// `pixels_left` on are padding, so they aren't counted.
simd fn Stacked.put_tile<bits>(
  edit self,
  first_pixel: Size,
  pixels_left: Size,
  finished: [Finished; 32 / bits],
  marks: [u32],
) {
  proved require first_pixel * (3 * bits / 8) + tile_bytes + spare_bytes <= @picture.size
  proved require (first_pixel + 512 / bits) * 3 + spare_bytes <= @map.size
  proved require max(@counts.flagged, max(@counts.replaced, @counts.close_calls)) <= first_pixel
  proved require every batch in 0..32 / bits {
    every k in 0..lanes {
      is_color(finished[batch].colors, k, color_in(finished[batch].colors, k))
        and 1 <= finished[batch].agreeing[k] <= marks.size
    }
  }

  claim never panics
  claim is_put<bits>(old self, self, first_pixel, pixels_left, finished, marks)

  edit picture = @picture[first_pixel * 3 * bits / 8..][..tile_bytes + spare_bytes]
  edit map = @map[first_pixel * 3..][..3 * lanes * batches(bits) + spare_bytes]
  var counts = Counts {}
  for k in 0..lanes {
    for batch in 0..batches(bits) {
      spec done = k * batches(bits) + batch

      invariant are_stored<bits>(picture, map, finished, marks, done)
      invariant adds_counts(Counts {}, counts, finished, marks, min(done, pixels_left))

      spec (old_picture, old_map) = (picture, map)
      pixel = k * batches(bits) + batch
      put_pixel<bits>(edit picture, pixel, color_at(finished[batch].colors, k))
      usual_mark = marks[Int(finished[batch].agreeing[k]) - 1]
      is_close_call = finished[batch].is_close_call[k] != 0
      mark = if is_close_call { word_of(close_call_color) } else { usual_mark }
      put_word(edit map, pixel, mark)
      proof stores_pixel<bits>(old_picture, old_map, picture, map, finished, marks, pixel)
      is_counted = pixel < pixels_left
      counts.flagged += Int((mark == word_of(flag_color)) & is_counted)
      counts.replaced += Int((finished[batch].is_replaced[k] != 0) & is_counted)
      counts.close_calls += Int((mark == word_of(close_call_color)) & is_counted)
    }
  }

  @counts = @counts.plus(counts)
}

inline fn put_pixel<bits>(edit raster: [u8], pixel: Size, color: Color) {
  claim is_added(old raster, raster, pixel * (3 * bits / 8), depth_of(bits), color)

  if bits == 8 {
    put_word(edit raster, pixel, word_of(color))
  } else {
    word = (u64(color.red) << 48) | (u64(color.green) << 32) | (u64(color.blue) << 16)
    raster.store_be64(6 * pixel, word)
  }
}

inline fn put_word(edit raster: [u8], pixel: Size, word: u32) {
  claim is_added(old raster, raster, 3 * pixel, :one_byte, color_of(word))

  raster.store_le32(3 * pixel, word)
}

// Returns the bytes of an 8-bit color, with red lowest.
inline fn word_of(color: Color) -> u32 {
  claim if fits(color, :one_byte) { color_of(result) == color and result < 1 << 24 }

  u32(color.red) | (u32(color.green) << 8) | (u32(color.blue) << 16)
}
