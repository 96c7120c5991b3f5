// How long a whole number can last if it loses a share of itself in every tick, as the sheet's
// energy does, and the distance that the hands have left to go. Only proofs use this.

// In each tick, the amount loses one part in `parts`, rounded up.
pub spec fn ticks_to_lose(amount: Int, parts: Int) -> Int {
  require parts >= 1
  decreases max(amount, 0)
  claim result >= 0 and (result == 0) == (amount <= 0)

  if amount <= 0 { 0 } else { 1 + ticks_to_lose(amount * (parts - 1) / parts, parts) }
}

pub proof fn losing_a_share_saves_a_tick(before: Int, after: Int, parts: Int) {
  require parts >= 1, before >= 0, after * parts <= before * (parts - 1)
  claim ticks_to_lose(after, parts) <= max(ticks_to_lose(before, parts) - 1, 0)
}

pub proof fn less_goes_sooner(less: Int, more: Int, parts: Int) {
  require parts >= 1, less <= more
  claim ticks_to_lose(less, parts) <= ticks_to_lose(more, parts)
}

// The amount at least halves in each `parts` ticks.
pub proof fn goes_by_halves(amount: Int, bits: Int, parts: Int) {
  require parts >= 1, bits >= 0, amount < 1 << bits
  claim ticks_to_lose(amount, parts) <= bits * parts

  goes_within(amount, bits, 0, parts)
}

// Between one power of two and the next, the ceiling falls in equal steps, one for each tick.
proof fn goes_within(amount: Int, bits: Int, steps: Int, parts: Int) {
  require bits >= 0, 0 <= steps < parts, amount * parts < (parts + steps) * (1 << bits)
  decreases (bits, steps)
  claim ticks_to_lose(amount, parts) <= bits * parts + steps

  if amount > 0 {
    left = amount * (parts - 1) / parts
    if steps > 0 {
      goes_within(left, bits, steps - 1, parts)
    } else {
      goes_within(left, bits - 1, parts - 1, parts)
    }
  }
}
