test "every sheet fills a terminal of 24 rows, and no vermilion is used before the accusation" {
  ride = Ride(u32(each(0..4)))
  for sheet in [title(4_294_967_295)] + first_viewing(ride.spells, ride.frames) {
    expect sheet.block.rows.size == 24
    expect sheet.block.rows.all(
      row => row.all(cell => cell.ink != :vermilion and cell.ground != :vermilion)
    )
  }
}
