// Which rule a request's helpers go by.

import ./helper_table { Load, Table }

// A `trial` is a request that `measure` makes, to time a team that the table may not allow. It may
// have that many helpers from its start, but only while it's alone in the pool.
pub type Allowance = by_table | trial(Size)

// Whether a request of this age may have this many helpers, which is at least one.
pub spec fn Allowance.allows(self, table: Table, load: Int, age: Duration, helpers: Int) -> Bool {
  match self {
    :by_table => table.allows(load, age, helpers)
    :trial(most) => load == 1 and age >= 0s and 1 <= helpers <= most
  }
}

pub fn Allowance.helpers_allowed(self, table: Table, load: Load, age: Duration) -> Size {
  match self {
    :by_table => table.helpers_allowed(load, age)
    :trial(most) => if load == 1 and age >= 0s { most } else { 0 }
  }
}

// Returns the age at which a request that has this many helpers may gain another, if it ever may.
pub fn Allowance.next_helper_age(self, table: Table, load: Load, helpers: Size) -> Duration? {
  match self {
    :by_table => table.next_helper_age(load, helpers)
    :trial(most) => if load == 1 and helpers < most { 0s } else { none }
  }
}
