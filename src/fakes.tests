import ./holes { Extent, Holes }

// The fake disk doesn't know where its holes are, so this says that every file has these extents.
pub data FakeHoles { extents: List<Extent> = [Extent { start: 0, end: 1 << 40 }] }

pub FakeHoles is Holes {
  fn next_data(self, _path: [u8], from: Size) -> Extent? {
    extent = try @extents.first_where(extent => extent.end > from)
    Extent { start: max(extent.start, from), end: extent.end }
  }
}
