test "nearby sums are those of each window" (items: List<i32>, reach: u8) {
  wide = items.map(item => Int(item))
  expect nearby_sums(wide, reach) == List.filled_by(wide.size, at => {
    wide[max(at - reach, 0)..min(at + reach + 1, wide.size)].sum()
  })
}
