// Limits the work of a search that's usually quick, so that it can give way to one that's steady.

// A step is about ten nanoseconds of work.
pub data Budget { steps_left: Int }

pub data OverBudget {}

pub inline fn Budget.spend(edit self, steps: Size) {
  if steps > @steps_left { fail OverBudget {} }
  @steps_left -= steps
}
