fn is_before(a: Str, b: Str) -> Bool { shooting_order(a) < shooting_order(b) }

test "names are in the order that they were shot" {
  (earlier, later) = each(
    ("frame-01.ppm", "frame-02.ppm"),
    ("frame-9.ppm", "frame-10.ppm"),
    ("frame-999.ppm", "frame-1000.ppm"),
    ("frame-2.ppm", "frame-003.ppm"),
    ("frame-000.ppm", "frame-1.ppm"),
    ("100CANON/IMG_9999.ppm", "101CANON/IMG_0001.ppm"),
    ("card9/2.ppm", "card10/1.ppm"),
    ("9".repeat(300)[..], "1{"0".repeat(300)}"[..]),
    ("frame-07.ppm", "frame-7.ppm"),
    ("10", "a"),
    ("a", "a0"),
    ("z", "é"),
  )

  expect is_before(earlier, later) and not is_before(later, earlier)
}

test "a lower number is earlier, however either is padded" (
  a: u32,
  b: u32,
  widths: (Width, Width),
) {
  (first, second) = ("f{Int(a).zero_pad(widths.0)}.ppm", "f{Int(b).zero_pad(widths.1)}.ppm")
  if a != b { expect is_before(first, second) == (a < b) }
}

type Width = Int where 1 <= it <= 12
