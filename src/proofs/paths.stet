// Why a layout only has to look at a key's two neighbors.
part of paths

proof fn prefixes_sort_together() {
  claim every start: Text {
    every middle: Text {
      every end: Text {
        if start.bytes.is_prefix_of(end.bytes) and start <= middle <= end {
          start.bytes.is_prefix_of(middle.bytes)
        }
      }
    }
  }
}
