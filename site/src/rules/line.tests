// The crabs are numbered in the order that they arrive.
fn line_of(sizes: [Millimeters]) -> Line {
  var line = Line()
  for crab, size in sizes { _ = line.join(Waiter { crab, size }) }
  line
}

fn crabs_in(line: Line) -> List<Size> { line.waiters.map(waiter => waiter.crab) }

test "crabs stand from largest to smallest, whatever order they come in" {
  expect crabs_in(line_of([20, 40, 10, 30])) == [1, 3, 0, 2]
}

test "of two crabs of one size, the first to come keeps the place" {
  expect crabs_in(line_of([20, 30, 20])) == [1, 0]
}

test "the line closes up when a crab leaves its middle, its front or its back" {
  var line = line_of([20, 40, 10, 30])
  line.leave(3)
  expect crabs_in(line) == [1, 0, 2]
  line.leave(1)
  line.leave(2)
  expect crabs_in(line) == [0]
}

test "a crab that isn't in the line takes nobody out of it" {
  var line = line_of([20, 40])
  line.leave(7)
  expect crabs_in(line) == [1, 0]
}
