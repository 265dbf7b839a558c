// A file of a million users needs links of four bytes.
test "a link reads back on each side of a change of width" {
  (distance, width) =
    each((0xff, 1), (0x100, 2), (0xffff, 2), (0x1_0000, 3), (0xff_ffff, 3), (0x100_0000, 4))
  var out = List.filled(distance, u8(0))
  var at: Int = write_branch(7, 0x8001, [0, distance - 1], edit out)
  :branch(branch) = read_node(out, Limits {}, edit at) else panic("expected a branch")
  expect at == out.size and branch.width == width
  expect branch.distance_to(0) == u64(distance) and branch.distance_to(0xf000_0000) == 1
  expect branch.distance_to(0x7000_0000) is none
}
