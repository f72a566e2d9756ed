import ./linear { Obstacle }

// The work that a search may still do. It's counted and not timed, so that the same question gets
// the same answer on every machine.
pub data Budget { steps: Size }

pub fn Budget.spend(edit self, steps: Size) {
  if steps > @steps { fail Obstacle.out_of_steps }
  @steps -= steps
}
