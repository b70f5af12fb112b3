// Makes up the shoot that the program is timed on. Unlike shoot.py's, its square is textured, and
// every channel of every sample has its own noise, so few samples tie.
//
// Passers-by in mostly dark coats cover about a third of the lower half of each frame. A fountain,
// some leaves and a crowded doorway, which are a tenth of the picture, have no majority.
import cli
import cores
import io
import random

// Writes FOLDER/frame-NNN.ppm.
data Options {
  folder: cli.File,
  frames: Size = 300,
  width: Size = 6000,
  height: Size = 4000,
  deep: Bool,          // use 16 bits a channel, and not 8
  people: Size = 100,  // how many are in each frame: 300 cover about 70% of its lower half
}

Options is cli.Cli { folder as "FOLDER" }

// Red, green and blue, in levels out of 255.
type Paint = [Int; 3]

// A box's edges are in thousandths of the picture, so a shoot of fewer rows has the same mix.
data Box { left: Int, top: Int, right: Int, bottom: Int }
data Person { box: Box, coat: Paint }

const fountain = Box { left: 400, top: 300, right: 600, bottom: 500 }
const leaves = Box { left: 0, top: 0, right: 200, bottom: 200 }
const doorway = Box { left: 800, top: 300, right: 900, bottom: 500 }

fn hash(a: Int, b: Int, c: Int) -> Int {
  var mixed = u64(a) *% 0x9e37_79b9_7f4a_7c15 +% u64(b) *% 0xc2b2_ae3d_27d4_eb4f +% u64(c)
  for _ in 0..2 { mixed = (mixed ^ (mixed >> 31)) *% 0xbf58_476d_1ce4_e5b9 }
  Int(mixed >> 24)
}

fn Box.has(self, x: Int, y: Int) -> Bool { @left <= x < @right and @top <= y < @bottom }

fn any_coat(seed: Int) -> Paint {
  (darkest, range) = if seed % 5 == 0 { (20, 220) } else { (12, 50) }
  [darkest + (seed >> 8) % range, darkest + (seed >> 16) % range, darkest + (seed >> 24) % range]
}

fn crowd(frame: Size, people: Size) -> List<Person> {
  var rng = random.new(frame)
  List.filled_by(people, person => {
    (left, top) = (rng.below(1020) - 20, 380 + rng.below(620))
    box = Box { left, top: max(top, 500), right: left + 21, bottom: top + 120 }
    Person { box, coat: any_coat(hash(frame, person, 1)) }
  })
}

// What a frame shows at a pixel, if no passer-by is in the way.
fn scenery(options: Options, frame: Size, x: Size, y: Size) -> Paint {
  (across, down) = (1000 * x / options.width, 1000 * y / options.height)
  if fountain.has(across, down) {
    spray = 90 + hash(x / 4, y / 4, frame) % 160
    return [spray - 40, spray - 10, spray]
  }

  if leaves.has(across, down) {
    light = hash(x / 8, y / 8, frame) % 150
    return [20 + light / 2, 50 + light, 15 + light / 3]
  }

  if doorway.has(across, down) {
    seed = hash(x / 40, y / 40, frame)
    return if (seed >> 32) % 2 == 0 { any_coat(seed) } else { any_coat(seed - seed % 5) }
  }

  (stone, grain) = (hash(x / 50, y / 30, 0), hash(x, y, 0) % 25)
  shade = 90 + stone % 100 + grain
  [shade + (stone >> 8) % 20, shade, shade - (stone >> 16) % 30]
}

// Returns noise with a deviation of 3 levels, in 257ths of a level. It's the sum of four draws.
fn noise(edit rng: random.Rng) -> Int {
  draws = rng.below(1 << 40)
  sum = (draws & 1023) + ((draws >> 10) & 1023) + ((draws >> 20) & 1023) + (draws >> 30)
  (sum - 2046) * 771 / 591
}

fn photograph(options: Options, frame: Size) -> List<u8> {
  var rng = random.new(1_000_000 + frame)
  header = "P6\n{options.width} {options.height}\n{if options.deep { 65_535 } else { 255 }}\n"
  var file = copy header.bytes
  people = crowd(frame, options.people)
  for y in 0..options.height {
    var row = List.filled_by(options.width, x => scenery(options, frame, x, y))
    for Person { box, coat } in people {
      if not box.has(box.left, 1000 * y / options.height) { continue }
      (left, right) = (max(box.left, 0), min(box.right, 1000))
      row[left * options.width / 1000..right * options.width / 1000].fill(coat)
    }

    for paint in row {
      for level in paint {
        value = (257 * level + noise(edit rng)).clamp(0, 65_535)
        if options.deep { file.put_be16(u16(value)) } else { file.push(u8((value + 128) / 257)) }
      }
    }
  }

  file
}

fn main() -> u8 {
  options = cli.read<Options>("load") catch e { return cli.report(e) }
  folder = options.folder.path()
  io.make_folders(folder)
  _ = cores.map(List.filled_by(options.frames, frame => frame), frame => {
    io.save("{folder}/frame-{frame.zero_pad(3)}.ppm", photograph(options, frame), durable: false)
  })

  0
}
