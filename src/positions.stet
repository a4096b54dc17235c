// The positions below `count` that pass a test, in order.
pub fn positions_where(count: Size, is_wanted: fn(Size) -> Bool) -> List<Size> {
  var positions = List<Size>()
  for at in 0..count {
    if is_wanted(at) { positions.push(at) }
  }

  positions
}
