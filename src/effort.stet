// What the search has spent on a draft, and the limits that keep it from spending much more. They
// go by counts and not by the clock, so the same shop always gets the same plan.
import ./worksheet { Worksheet }

// A worksheet only carries this, so that each copy of a draft has its own.
pub data Effort {
  // How many times a shelf or a lot has been looked at, as a measure of the time that it took.
  looks: Int = 0,

  // Those of them that went on gathering for an order after its turn.
  gathering_looks: Int = 0,

  // Whether any steps have been joined.
  has_joined: Bool = false,
}

// An attempt that fails has still taken its time, but it has joined nothing.
pub fn Effort.take_back(edit self, before: Effort) { @has_joined = before.has_joined }

// Where patterns go round in circles, pools can tie most of a draft together, so that redoing any
// step redoes them all. So second thoughts stop after far more gathering than a draft otherwise
// needs.
pub fn has_gathered_too_long(worksheet: Worksheet) -> Bool {
  worksheet.effort.gathering_looks > 5_000_000 + 2000 * worksheet.baskets.size
}

const max_dependents = 64

// Joining can tie hundreds of entries to each step that makes some of their meat, and it's slow to
// serve all of their orders again. So fewer moves are tried for such a step.
pub fn is_unwieldy(worksheet: Worksheet, at: Size) -> Bool {
  worksheet.effort.has_joined and worksheet.with_dependents(at).size > max_dependents
}

// In a circle of patterns, each round of sparing can split every step in two, and the next has to
// search among them all. So sparing stops at this many entries or looks, which are far more than a
// draft otherwise needs.
pub type SparingBudget { entries: Int, looks: Int }

pub fn SparingBudget.new(worksheet: Worksheet) -> SparingBudget {
  size = worksheet.entries.size
  SparingBudget {
    entries: 10_000 + 10 * size,
    looks: worksheet.effort.looks + 40_000_000 + 20 * size * size,
  }
}

pub fn SparingBudget.is_spent(self, worksheet: Worksheet) -> Bool {
  worksheet.entries.size > @entries
    or worksheet.effort.looks > @looks
    or has_gathered_too_long(worksheet)
}
