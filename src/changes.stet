// How each step's time changed between two captures.
import ./capture { Work }
import ./counters { Count }
import ./likeness { Look }
import ./pairing { Pairing }
import ./plan { StepId }
import ./profile { Total }

// What a change says about the true one, which missing workers may be hiding.
pub type Certainty = exact | at_least | at_most | unknown

pub data Change { micros: Int, certainty: Certainty } where micros >= -Int.max_value()

// Someone who trusts the change's mark would be right about this true change.
pub spec fn Change.allows(self, true_micros: Int) -> Bool {
  match @certainty {
    :exact => true_micros == @micros
    :at_least => true_micros >= @micros
    :at_most => true_micros <= @micros
    :unknown => true
  }
}

table certainty(is_before_partial: Bool, is_after_partial: Bool) -> Certainty {
  false | false => :exact
  false | true  => :at_least
  true  | false => :at_most
  true  | true  => :unknown
}

pub fn between(before: Total, after: Total) -> Change {
  claim result.micros == after.micros - before.micros
  claim (result.certainty is :exact) == (not before.is_partial and not after.is_partial)
  claim (result.certainty is :unknown) == (before.is_partial and after.is_partial)

  // Whatever the missing workers did, the mark is on the right side of the truth.
  claim every earlier: Total, later: Total {
    if before.bounds(earlier) and after.bounds(later) {
      result.allows(later.micros - earlier.micros)
    }
  }

  Change {
    micros: after.micros - before.micros,
    certainty: certainty(before.is_partial, after.is_partial),
  }
}

// One capture's steps.
pub data Side { looks: [Look], own: [Work] } where looks.size == own.size

spec fn Side.covers(self, id: StepId?) -> Bool { id is not some(step) or step < @own.size }

// An absent step counts as exactly zero.
pub fn Side.time(self, id: StepId?) -> Total {
  proved require @covers(id)
  claim match id {
    some(step) =>
      result.micros == @own[step].counters.micros and result.is_partial == @own[step].is_partial
    none => result.micros == 0 and not result.is_partial
  }

  work = @own[id else return Total { micros: 0, is_partial: false }]
  Total { micros: work.counters.micros, is_partial: work.is_partial }
}

// A pair of steps, or a step that has no partner.
pub data Line { was: StepId?, now: StepId?, change: Change, values_differ: Bool }

pub spec fn Line.is_from(self, pairs: Pairing) -> Bool {
  (@was is not none or @now is not none)
    and (@was is not some(was) or (was < pairs.now.size and pairs.now[was] == @now))
    and (@now is not some(now) or (now < pairs.was.size and pairs.was[now] == @was))
}

fn line(before: Side, was: StepId?, after: Side, now: StepId?) -> Line {
  proved require before.covers(was), after.covers(now)

  values_differ = was is some(earlier)
    and now is some(later)
    and before.looks[earlier].values != after.looks[later].values
  Line { was, now, change: between(before.time(was), after.time(now)), values_differ }
}

fn is_unchanged(before: Side, was: StepId, after: Side, now: StepId) -> Bool {
  require was < before.own.size, now < after.own.size

  (earlier, later) = (before.own[was], after.own[now])
  earlier.counters.micros == later.counters.micros
    and earlier.executions() == later.executions()
    and not earlier.is_partial
    and not later.is_partial
    and before.looks[was].values == after.looks[now].values
}

// The number of lines for a pair, or for a step that has no partner: one, unless it's unchanged.
spec fn lines_due(before: Side, was: StepId?, after: Side, now: StepId?) -> Int {
  require before.covers(was), after.covers(now)

  (some(earlier), some(later)) = (was, now) else return 1
  if is_unchanged(before, earlier, after, later) { 0 } else { 1 }
}

spec fn time_of(own: [Work]) -> Int { own.sum(work => work.counters.micros) }
spec fn net_change(lines: [Line]) -> Int { lines.sum(one => one.change.micros) }
spec fn increases(lines: [Line]) -> Int { lines.sum(one => max(one.change.micros, 0)) }

// The lines to print, with the largest increase first.
pub fn listed(before: Side, after: Side, pairs: Pairing) -> List<Line> {
  require pairs.now.size == before.own.size, pairs.was.size == after.own.size
  claim every one in result { one.is_from(pairs) }
  claim every one in result {
    one.change == between(before.time(one.was), after.time(one.now))
  }

  // Each step is on exactly one line, unless nothing about it has changed.
  claim every now, was in pairs.was {
    result.count(one => one.now == now) == lines_due(before, was, after, now)
  }

  claim every was, now in pairs.now {
    result.count(one => one.was == was) == lines_due(before, was, after, now)
  }

  // A step whose time a missing worker could alter is never left out.
  claim every id, work in before.own {
    if work.is_partial { result.any(one => one.was == id) }
  }

  claim every id, work in after.own {
    if work.is_partial { result.any(one => one.now == id) }
  }

  // No time is lost or counted twice.
  claim net_change(result) == time_of(after.own) - time_of(before.own)
  claim increases(result) <= time_of(after.own)
  claim every at in 1..result.size { result[at - 1].change.micros >= result[at].change.micros }

  // The sort is stable, so this is the order of ties.
  var lines = lines_in_after(before, after, pairs)
  lines.append(lines_only_in_before(before, after, pairs))
  lines.sort_by_int(one => -one.change.micros)
  lines
}

// The lines of AFTER's steps, paired or not, in the order of their numbers.
fn lines_in_after(before: Side, after: Side, pairs: Pairing) -> List<Line> {
  require pairs.now.size == before.own.size, pairs.was.size == after.own.size

  var lines = List<Line>()
  for now, was in pairs.was {
    invariant increases(lines) <= time_of(after.own[..now])
    invariant net_change(lines)
      == time_of(after.own[..now]) - time_of_partners(before.own, pairs, of_first: now)
    invariant every id, partner in pairs.was {
      lines.count(one => one.now == id)
        == if id < now { lines_due(before, partner, after, id) } else { 0 }
    }

    invariant every id, partner in pairs.now {
      is_done = partner is some(other) and other < now
      lines.count(one => one.was == id)
        == if is_done { lines_due(before, id, after, partner) } else { 0 }
    }

    proof add_next_partner(before.own, pairs, now)
    if was is some(partner) and is_unchanged(before, partner, after, now) { continue }
    lines.push(line(before, was, after, now))
  }

  lines
}

// The lines of BEFORE's steps that have no partner, in the order of their numbers.
fn lines_only_in_before(before: Side, after: Side, pairs: Pairing) -> List<Line> {
  require pairs.now.size == before.own.size

  var lines = List<Line>()
  for was, now in pairs.now {
    invariant net_change(lines)
      == time_of_partners(before.own[..was], pairs, of_first: pairs.was.size)
        - time_of(before.own[..was])
    invariant every id, partner in pairs.now {
      lines.count(one => one.was == id) == if id < was and partner is none { 1 } else { 0 }
    }

    if now is none { lines.push(line(before, was, after, none)) }
  }

  lines
}

// Of BEFORE's steps in `own`, the time of those that are partners of AFTER's first so many.
spec fn time_of_partners(own: [Work], pairs: Pairing, of_first: Int) -> Int {
  require own.size <= pairs.now.size

  if own.size == 0 { return 0 }
  id = own.size - 1
  is_counted = pairs.now[id] is some(now) and now < of_first
  time_of_partners(own[..id], pairs, of_first)
    + if is_counted { own[id].counters.micros } else { 0 }
}

proof fn add_next_partner(own: [Work], pairs: Pairing, now: Int) {
  require own.size <= pairs.now.size, 0 <= now < pairs.was.size
  claim time_of_partners(own, pairs, of_first: now + 1)
    == time_of_partners(own, pairs, of_first: now)
      + if pairs.was[now] is some(was) and was < own.size { own[was].counters.micros } else { 0 }

  if own.size > 0 { add_next_partner(own[..own.size - 1], pairs, now) }
}

// A marked change is never small, since the true one could be of any size. Values that differ are
// often the cause of a larger change elsewhere.
fn Line.is_minor(self, min_ms: Count) -> Bool {
  // This divides because `min_ms * 1000` could overflow. `must_stay` may multiply, since a spec's
  // arithmetic is exact.
  @change.micros.abs() / 1000 < min_ms and @change.certainty is :exact and not @values_differ
}

spec fn Line.must_stay(self, min_ms: Int) -> Bool {
  @change.micros >= min_ms * 1000
    or @change.micros <= -min_ms * 1000
    or @change.certainty is not :exact
    or @values_differ
}

// Neither the increases alone nor the decreases alone come to more than a Change can hold.
pub spec fn any_sum_fits(lines: [Line]) -> Bool {
  saved = increases(lines) - net_change(lines)
  increases(lines) <= Int.max_value() and saved <= Int.max_value()
}

// The lines that stay in the table, and the number and the sum of those that don't.
pub data Shortlist { lines: List<Line>, left_out: Size, left_out_sum: Change }

pub fn shortlist(lines: [Line], min_ms: Count) -> Shortlist {
  proved require any_sum_fits(lines)
  claim result.lines == lines.filter(one => one.must_stay(min_ms))
  claim result.lines.size + result.left_out == lines.size

  // No time is lost, and the sum needs no mark, since no marked change is in it.
  claim net_change(result.lines) + result.left_out_sum.micros == net_change(lines)
  claim every one in lines {
    if one.change.certainty is not :exact { result.lines.has(one) }
  }

  claim if min_ms == 0 { result.lines == lines and result.left_out == 0 }

  var kept = List<Line>(), micros = 0
  for at, one in lines {
    invariant kept == lines[..at].filter(other => other.must_stay(min_ms))
    invariant net_change(kept) + micros == net_change(lines[..at])
    invariant net_change(lines[..at]) - increases(lines[..at]) <= micros <= increases(lines[..at])

    if one.is_minor(min_ms) { micros += one.change.micros } else { kept.push(one) }
  }

  left_out = lines.size - kept.size
  Shortlist { lines: kept, left_out, left_out_sum: Change { micros, certainty: :exact } }
}
