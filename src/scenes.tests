// Frames for the other tests to work on.
import random
import ./color { Color }
import ./ppm { Format }
import ./strip { Strip }

// Each frame is a list of its pixels.
pub data Scene { format: Format, frames: List<List<Color>> }

// How a generated scene's colors are chosen.
pub type Palette =
  | noise     // any color
  | extremes  // channels at or next to black and full brightness
  | ties      // a few different colors that are equally bright, or nearly so
  | street    // a noisy background, which passers-by hide some of the time
  | crowd     // a few noisy colors, which are about as common as each other

pub table Camera | max_value: u16 {
  eight_bits     | 255
  sixteen_bits   | 65_535
  twelve_bits    | 4095
  seven_bits     | 127
}

// What a test generates to get a scene. The sizes reach past two groups and two tiles.
pub data Shoot { camera: Camera, palette: Palette, frames: Few, width: Few, height: Low, seed: u32 }
pub type Few = Int where 1 <= it <= 70
pub type Low = Int where 1 <= it <= 3

pub fn Shoot.scene(self) -> Scene {
  format = Format { width: @width, height: @height, max_value: @camera.max_value }
  make_scene(format, @frames, @palette, @seed)
}

pub fn make_scene(format: Format, frame_count: Size, palette: Palette, seed: u32) -> Scene {
  var rng = random.new(seed), frames = List<List<Color>>()
  for _ in 0..frame_count {
    var frame = List<Color>()
    for pixel in 0..format.width * format.height {
      frame.push(any_color(edit rng, palette, format.max_value, pixel))
    }

    frames.push(frame)
  }

  Scene { format, frames }
}

// A scene of one pixel, with a frame for each sample.
pub fn one_pixel(samples: [Color], max_value: u16 = 65_535) -> Scene {
  format = Format { width: 1, height: 1, max_value }
  Scene { format, frames: samples.map(sample => List.filled(1, sample)) }
}

fn any_color(edit rng: random.Rng, palette: Palette, top: Int, pixel: Size) -> Color {
  // Steps of (19, 0, -54) and (-1, 3, -26) change brightness by 0 and by 1.
  if palette is :ties {
    (tied, near) = (rng.below(2), rng.below(2))
    return rgb(top / 2 + 19 * tied - near, top / 2 + 3 * near, top - 54 * tied - 26 * near)
  }

  // Neighboring colors overlap at the usual tolerance, and those further apart are rivals.
  if palette is :crowd {
    (shade, noise) = (top / 10 * rng.below(2 + pixel % 7), top / 14)
    return rgb(shade + rng.below(noise), shade + rng.below(noise), top - shade - rng.below(noise))
  }

  is_background = palette is :street and rng.below(8) >= pixel % 8
  var channels = [0; 3]
  for k in 0..3 {
    channels[k] = if palette is :extremes {
      [0, 1, top - 1, top][rng.below(4)]
    } else if is_background {
      top / (k + 2) + rng.below(top / 12)
    } else {
      rng.below(top + 1)
    }
  }

  rgb(channels[0], channels[1], channels[2])
}

pub fn rgb(red: Int, green: Int, blue: Int) -> Color {
  Color { red: u16(red), green: u16(green), blue: u16(blue) }
}

// The colors that the frames have at one pixel.
pub fn Scene.samples(self, pixel: Size) -> List<Color> { @frames.map(frame => frame[pixel]) }

// The bytes that follow a PPM file's header.
pub fn raster(pixels: [Color], max_value: u16) -> List<u8> {
  var bytes = List<u8>()
  for pixel in pixels {
    for value in [pixel.red, pixel.green, pixel.blue] {
      if max_value > 255 { bytes.put_be16(value) } else { bytes.push(u8(value)) }
    }
  }

  bytes
}

// A whole PPM file.
pub fn ppm_file(format: Format, pixels: [Color], comment: Str = "") -> List<u8> {
  header = "P6\n{comment}{format.width} {format.height}\n{format.max_value}\n"
  concat([header, raster(pixels, format.max_value)])
}

// The files that the scene's frames would be.
pub fn Scene.files(self) -> List<List<u8>> { @frames.map(frame => ppm_file(@format, frame)) }

// A whole picture or map, as the program saves it.
pub fn output_file(format: Format, pixels: [Color]) -> List<u8> {
  ppm_file(format, pixels, "# made by empty-square\n")
}

// The whole scene, as one strip.
pub fn Scene.strip(self) -> Strip {
  var strip = Strip.new(@frames.size, @format.width * @format.height, @format.depth())
  for index, frame in @frames {
    strip.load(index, (edit rows) => rows.copy_from(raster(frame, @format.max_value)))
  }

  strip
}
