// Why a layout only has to look at a key's two neighbors.
part of paths

proof fn between_shares_prefix(start: [u8], middle: [u8], end: [u8]) {
  require start.is_prefix_of(end), not middle.less(start), not end.less(middle)
  claim start.is_prefix_of(middle)
}

proof fn prefixes_sort_together() {
  claim every start: Text {
    every middle: Text {
      every end: Text {
        if start.bytes.is_prefix_of(end.bytes) and start <= middle <= end {
          start.bytes.is_prefix_of(middle.bytes)
        }
      }
    }
  } by {
    between_shares_prefix(start.bytes, middle.bytes, end.bytes)
  }
}
