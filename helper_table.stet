// The table that says how many helpers a request may have, by its age and the load.

// How many threads serve a pool. A program can't start more than 256.
pub type ThreadCount = Int where 1 <= it <= 256

// The number of requests in a pool, waiting or running. It includes the one that's asked about.
pub type Load = Int where it >= 1

// The ages at which a request may have its first helper, its second, and so on.
pub type Ages = List<Duration>
  where it.is_sorted() and it.all(age => age >= 0s), "must not be negative or out of order"

// The first row is for a load of 1, the second for a load of 2, and so on. A load that has no row
// allows no helpers, so `Table { rows: [] }` runs every request on one thread.
pub data Table { rows: List<Ages> }

// Whether a request of this age may have this many helpers, which is at least one.
pub spec fn Table.allows(self, load: Int, age: Duration, helpers: Int) -> Bool {
  1 <= load <= @rows.size
    and 1 <= helpers <= @rows[load - 1].size
    and @rows[load - 1][helpers - 1] <= age
}

// Returns how many helpers a request of this age may have, beside its first thread.
pub fn Table.helpers_allowed(self, load: Load, age: Duration) -> Size uses nothing {
  claim every helpers in 1..=result { @allows(load, age, helpers) }
  claim not @allows(load, age, result + 1)

  if load > @rows.size { return 0 }
  @rows[load - 1].partition_point(due => due <= age)
}

// Returns the age at which a request that has this many helpers may gain another, if it ever may.
pub fn Table.next_helper_age(self, load: Load, helpers: Size) -> Duration? uses nothing {
  ages = try @rows.get(load - 1)
  try ages.get(helpers)
}

Table is Shown {
  fn text(self) -> Text {
    var lines = List<Text>()
    for index, ages in @rows {
      helpers = if ages.is_empty() { "no helpers" } else { "helpers at {ages_text(ages)}" }
      lines.push("load {index + 1}: {helpers}")
    }

    lines.push("load {@rows.size + 1} or more: no helpers")
    lines.join("\n")
  }
}

fn ages_text(ages: [Duration]) -> Text { ages.map(age => "{age}").join(", ") }
