// Limits the searches that a hostile model could make quadratic. It counts steps and not seconds,
// so a model gets the same repair on every machine.

pub type Budget { pub readonly steps_left: Int }
pub data Exhausted {}

// A step takes about ten nanoseconds. Ordinary models need a small part of this.
const steps_per_face = 2_000
const spare_steps = 100_000_000

pub fn Budget.new(steps: Int) -> Budget { Budget { steps_left: steps } }

// How many steps each stage of a repair may take. One that gives up doesn't stop the rest.
pub fn steps_for(faces: u32) -> Int { spare_steps + steps_per_face * Int(faces) }

pub fn Budget.spend(edit self, steps: Size) fails Exhausted {
  if steps > @steps_left {
    @steps_left = 0
    fail Exhausted {}
  }

  @steps_left -= steps
}
