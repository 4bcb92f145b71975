// A grid over the beach, for finding the crabs near a place without looking at all of them.
import shading { Vec2 }
import ./shore
import ./walker { Walker }

const square_size = 100
const columns = shore.width / square_size
const rows = shore.height / square_size
const nobody = -1

// The crabs in each square are a linked list, which begins in `first` and goes on through `next`.
pub type Neighbors { first: List<Int>, next: List<Int> }

pub fn Neighbors.new(walkers: [Walker]) -> Neighbors {
  var first = List.filled(columns * rows, nobody), next = List.filled(walkers.size, nobody)
  for id, walker in walkers {
    square = row_at(walker.at.y) * columns + column_at(walker.at.x)
    next[id] = first[square]
    first[square] = id
  }

  Neighbors { first, next }
}

// Visits each crab that's within `reach` of a place, and some that are a little farther.
pub fn Neighbors.each_near(self, at: Vec2, reach: F32, visit: fn(Size)) {
  for row in row_at(at.y - reach)..=row_at(at.y + reach) {
    for column in column_at(at.x - reach)..=column_at(at.x + reach) {
      var id = @first[row * columns + column]
      while id != nobody {
        visit(id)
        id = @next[id]
      }
    }
  }
}

fn column_at(x: F32) -> Int { (x / square_size).to_int_clamped(0, columns - 1) }
fn row_at(y: F32) -> Int { (y / square_size).to_int_clamped(0, rows - 1) }
