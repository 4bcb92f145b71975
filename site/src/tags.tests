test "no tag lies over another, and a tag that has room stays by its crab" (pixels: [(u8, u8); 3]) {
  wanted =
    List.filled_by(3, k => Tag { name: Name.all[k], x: F64(pixels[k].0), y: F64(pixels[k].1) })
  placed = stacked(wanted)
  expect placed.map(tag => Int(tag.name)).sorted() == [0, 1, 2]
  for tag in placed {
    (home, others) = (wanted[Int(tag.name)], placed.filter(other => other.name != tag.name))
    expect others.all(other => (other.x - tag.x).abs() >= 60 or (other.y - tag.y).abs() >= 20)
    expect tag.x == home.x and home.y <= tag.y <= home.y + 40
    if others.all(other => (other.x - tag.x).abs() >= 60) { expect tag == home }
  }
}
