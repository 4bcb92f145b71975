// The crabs that are waiting beside one empty shell.
import ./fit { Millimeters }

pub data Waiter { crab: Size, size: Millimeters }

pub type Line { pub readonly waiters: List<Waiter> }
  // Each crab is larger than every crab behind it.
  claim every behind in 0..@waiters.size {
    every ahead in 0..behind { @waiters[ahead].size > @waiters[behind].size }
  }

pub fn Line.new() -> Line { Line { waiters: [] } }

// Puts a newcomer in its place by size. Returns false if a crab of that size has the place already.
pub fn Line.join(edit self, newcomer: Waiter) -> Bool {
  claim result == every waiter in old @waiters { waiter.size != newcomer.size }
  claim if result { @waiters.has(newcomer) } else { identical(self, old self) }
  claim every waiter in old @waiters { @waiters.has(waiter) }
  claim every waiter in @waiters { waiter == newcomer or (old @waiters).has(waiter) }

  if @waiters.any(waiter => waiter.size == newcomer.size) { return false }
  place = @waiters.find_where(waiter => waiter.size < newcomer.size) else @waiters.size
  @waiters.insert(place, newcomer)
  true
}

// Takes a crab out of the line, wherever it stands, and closes the gap.
pub fn Line.leave(edit self, crab: Size) {
  claim @waiters == (old @waiters).filter(waiter => waiter.crab != crab)

  @waiters.retain(waiter => waiter.crab != crab)
}
