// What a worker counts for a step, and how each revision of the format stores it.

pub type Count = Int where it >= 0

// `micros` is the time spent in the step itself, without its inputs.
pub data Counters { rows: Count = 0, executions: Count = 0, micros: Count = 0 }

pub type Counter = rows | executions | micros

pub table Revision | number: Int | meaning: Str {
  running_totals   | 1           | "running totals"
  increments       | 2           | "increments"
}

pub table BadReadings | message: Str {
  went_down           | "a running total goes down"
  too_large           | "the counters add up to 2^63 or more"
}

pub fn Revision.numbered(number: Int) -> Revision? {
  Revision.all.first_where(revision => revision.number == number)
}

pub spec fn Counters.value(self, counter: Counter) -> Int {
  match counter {
    :rows => @rows
    :executions => @executions
    :micros => @micros
  }
}

pub fn add(a: Count, b: Count) -> Count {
  claim fails == (a + b > Int.max_value())
  claim if succeeds { result == a + b }

  a.checked_add(b) else fail BadReadings.too_large
}

pub fn Counters.plus(self, other: Counters) -> Counters {
  claim fails == any counter: Counter { @value(counter) + other.value(counter) > Int.max_value() }
  claim if succeeds {
    every counter: Counter {
      result.value(counter) == @value(counter) + other.value(counter)
    }
  }

  Counters {
    rows: add(@rows, other.rows),
    executions: add(@executions, other.executions),
    micros: add(@micros, other.micros),
  }
}

fn Counters.is_at_least(self, other: Counters) -> Bool {
  claim result == every counter: Counter { @value(counter) >= other.value(counter) }

  @rows >= other.rows and @executions >= other.executions and @micros >= other.micros
}

// The amount that a worker's readings of one step stand for.
pub spec fn Revision.amount(self, readings: [Counters], counter: Counter) -> Int {
  claim result >= 0

  match self {
    :running_totals => if readings.last() is some(last) { last.value(counter) } else { 0 }
    :increments => readings.sum(reading => reading.value(counter))
  }
}

// What FORMAT.md asks of a worker's readings of one step.
pub spec fn Revision.allows(self, readings: [Counters]) -> Bool {
  every counter: Counter {
    match self {
      :running_totals => every at in 1..readings.size {
        readings[at - 1].value(counter) <= readings[at].value(counter)
      }
      :increments => @amount(readings, counter) <= Int.max_value()
    }
  }
}

pub fn Revision.total(self, readings: [Counters]) -> Counters {
  claim succeeds == @allows(readings)
  claim if succeeds {
    every counter: Counter { result.value(counter) == @amount(readings, counter) }
  }

  var total = Counters {}
  for at, reading in readings {
    invariant every counter: Counter { total.value(counter) == @amount(readings[..at], counter) }

    total = match self {
      :running_totals if reading.is_at_least(total) => reading
      :running_totals => fail BadReadings.went_down
      :increments => total.plus(reading)
    }
  }

  total
}

// Returns the readings that this revision stores for work that was done in these increments.
pub fn Revision.readings(self, increments: [Counters]) -> List<Counters> {
  // Both revisions store the same amounts.
  claim if succeeds {
    every counter: Counter {
      @amount(result, counter) == increments.sum(work => work.value(counter))
    }
  }

  if self is :increments { return increments }
  var readings = List<Counters>(), total = Counters {}
  for increment in increments {
    invariant total == (readings.last() else Counters {})

    total = total.plus(increment)
    readings.push(total)
  }

  readings
}
