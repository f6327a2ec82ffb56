// Where a sparse file has data. The standard library has no lseek, so holes.c asks the kernel.
import glue

pub data Extent { start: Size, end: Size } where start < end

pub port Holes {
  // The first run of data at or after the offset `from`, or none if the rest of the file is a hole.
  next_data(path: [u8], from: Size) readonly -> Extent? fails glue.LibraryError
    require not path.has(0)
}
