// Gives each added rung a generator of its own.
//
// The caller's may be about to repeat the numbers that drew the rung above or below, and a rung
// that was drawn from those would lean the way that they did. So it gives just one number, which is
// hashed with all that the draw depends on. Any other rung is then drawn from other numbers.

import random { Rng }

// `above` and `below` are the counts on each side of the new rung. The bottom one has none below.
pub fn generator(size: Int, above: [Int], below: [Int]?, edit rng: Rng) -> Rng {
  var seed = mix(rng.next(), size)
  for count in above { seed = mix(seed, count) }
  if below is some(counts) {
    for count in counts { seed = mix(seed, count) }
  }

  random.new(seed)
}

// A generator's first number is a good hash of its seed, and is the same in every release.
fn mix(seed: u64, number: Int) -> u64 {
  var scrambler = random.new(seed ^ u64.wrap(number))
  scrambler.next()
}
