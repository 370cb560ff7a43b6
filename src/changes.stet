// How each step's time changed between two captures.
import ./capture { Work }
import ./counters { Count }
import ./likeness { Look }
import ./pairing { Pairing }
import ./plan { StepId }
import ./profile { Total }

// What a change says about the true one, which missing workers may be hiding.
pub type Certainty = exact | at_least | at_most | unknown

pub data Change { micros: Int, certainty: Certainty } where micros >= -Int.max_value()

// Someone who trusts the change's mark would be right about this true change.
pub spec fn Change.allows(self, true_micros: Int) -> Bool {
  match @certainty {
    :exact => true_micros == @micros
    :at_least => true_micros >= @micros
    :at_most => true_micros <= @micros
    :unknown => true
  }
}

table certainty(is_before_partial: Bool, is_after_partial: Bool) -> Certainty {
  false | false => :exact
  false | true  => :at_least
  true  | false => :at_most
  true  | true  => :unknown
}

pub fn between(before: Total, after: Total) -> Change {
  claim result.micros == after.micros - before.micros
  claim (result.certainty is :exact) == (not before.is_partial and not after.is_partial)
  claim (result.certainty is :unknown) == (before.is_partial and after.is_partial)

  // Whatever the missing workers did, the mark is on the right side of the truth.
  claim every earlier: Total, later: Total {
    if before.bounds(earlier) and after.bounds(later) {
      result.allows(later.micros - earlier.micros)
    }
  }

  Change {
    micros: after.micros - before.micros,
    certainty: certainty(before.is_partial, after.is_partial),
  }
}

// One capture's steps.
pub data Side { looks: [Look], own: [Work] } where looks.size == own.size

spec fn Side.covers(self, id: StepId?) -> Bool { id is not some(step) or step < @own.size }

// An absent step counts as exactly zero.
pub fn Side.time(self, id: StepId?) -> Total {
  proved require @covers(id)
  claim match id {
    some(step) =>
      result.micros == @own[step].counters.micros and result.is_partial == @own[step].is_partial
    none => result.micros == 0 and not result.is_partial
  }

  work = @own[id else return Total { micros: 0, is_partial: false }]
  Total { micros: work.counters.micros, is_partial: work.is_partial }
}

// A pair of steps, or a step that has no partner.
pub data Line { was: StepId?, now: StepId?, change: Change, values_differ: Bool }

pub spec fn Line.is_from(self, pairs: Pairing) -> Bool {
  (@was is not none or @now is not none)
    and (@was is not some(was) or (was < pairs.now.size and pairs.now[was] == @now))
    and (@now is not some(now) or (now < pairs.was.size and pairs.was[now] == @was))
}

fn line(before: Side, was: StepId?, after: Side, now: StepId?) -> Line {
  proved require before.covers(was), after.covers(now)

  values_differ = was is some(earlier)
    and now is some(later)
    and before.looks[earlier].values != after.looks[later].values
  Line { was, now, change: between(before.time(was), after.time(now)), values_differ }
}

fn is_unchanged(before: Side, was: StepId, after: Side, now: StepId) -> Bool {
  require was < before.own.size, now < after.own.size

  (earlier, later) = (before.own[was], after.own[now])
  earlier.counters.micros == later.counters.micros
    and earlier.executions() == later.executions()
    and not earlier.is_partial
    and not later.is_partial
    and before.looks[was].values == after.looks[now].values
}

// The lines to print, with the largest increase first.
pub fn listed(before: Side, after: Side, pairs: Pairing) -> List<Line> {
  require pairs.now.size == before.own.size, pairs.was.size == after.own.size
  claim every one in result { one.is_from(pairs) }
  claim every one in result {
    one.change == between(before.time(one.was), after.time(one.now))
  }

  // Each step is on exactly one line, unless nothing about it has changed.
  claim every now, partner in pairs.was {
    result.count(one => one.now == now)
      == if partner is some(was) and is_unchanged(before, was, after, now) { 0 } else { 1 }
  }

  claim every was, partner in pairs.now {
    result.count(one => one.was == was)
      == if partner is some(now) and is_unchanged(before, was, after, now) { 0 } else { 1 }
  }

  // A step whose time a missing worker could alter is never left out.
  claim every id, work in before.own {
    if work.is_partial { result.any(one => one.was == id) }
  }

  claim every id, work in after.own {
    if work.is_partial { result.any(one => one.now == id) }
  }

  // No time is lost or counted twice.
  claim result.sum(one => one.change.micros)
    == after.own.sum(work => work.counters.micros) - before.own.sum(work => work.counters.micros)
  claim increases(result) <= after.own.sum(work => work.counters.micros)
  claim every at in 1..result.size { result[at - 1].change.micros >= result[at].change.micros }

  // The sort is stable, so this is the order of ties.
  var lines = List<Line>()
  for now, was in pairs.was {
    invariant increases(lines) <= after.own[..now].sum(work => work.counters.micros)
    invariant lines.sum(one => one.change.micros)
      == after.own[..now].sum(work => work.counters.micros) - counted(before.own, pairs, now, 0)
    invariant every id, partner in pairs.was {
      lines.count(one => one.now == id)
        == if id >= now or (partner is some(other) and is_unchanged(before, other, after, id)) {
          0
        } else {
          1
        }
    }

    invariant every id, partner in pairs.now {
      lines.count(one => one.was == id)
        == if partner is some(other)
            and other < now
            and not is_unchanged(before, id, after, other) {
              1
            } else {
              0
            }
    }

    proof count_next_pair(before.own, pairs, now)
    if was is some(partner) and is_unchanged(before, partner, after, now) { continue }
    lines.push(line(before, was, after, now))
  }

  for was, now in pairs.now {
    invariant increases(lines) <= after.own.sum(work => work.counters.micros)
    invariant lines.sum(one => one.change.micros)
      == after.own.sum(work => work.counters.micros)
        - counted(before.own, pairs, pairs.was.size, was)
    invariant every id, partner in pairs.was {
      lines.count(one => one.now == id)
        == if partner is some(other) and is_unchanged(before, other, after, id) { 0 } else { 1 }
    }

    invariant every id, partner in pairs.now {
      lines.count(one => one.was == id) == match partner {
        some(other) => if is_unchanged(before, id, after, other) { 0 } else { 1 }
        none => if id < was { 1 } else { 0 }
      }
    }

    if now is none { lines.push(line(before, was, after, none)) }
  }

  lines.sort_by_int(one => -one.change.micros)
  lines
}

// The time of BEFORE's steps whose partner is below `paired`, or that have none and are below
// `lone`.
spec fn counted(own: [Work], pairs: Pairing, paired: Int, lone: Int) -> Int {
  require own.size <= pairs.now.size

  if own.size == 0 { return 0 }
  id = own.size - 1
  is_counted = if pairs.now[id] is some(now) { now < paired } else { id < lone }
  counted(own[..id], pairs, paired, lone) + if is_counted { own[id].counters.micros } else { 0 }
}

proof fn count_next_pair(own: [Work], pairs: Pairing, now: Int) {
  require own.size <= pairs.now.size, 0 <= now < pairs.was.size
  claim counted(own, pairs, now + 1, 0)
    == counted(own, pairs, now, 0)
      + if pairs.was[now] is some(was) and was < own.size { own[was].counters.micros } else { 0 }

  if own.size > 0 { count_next_pair(own[..own.size - 1], pairs, now) }
}

// A marked change is never small, since the true one could be of any size. Values that differ are
// often the cause of a larger change elsewhere.
fn Line.is_minor(self, min_ms: Count) -> Bool {
  @change.micros.abs() / 1000 < min_ms and @change.certainty is :exact and not @values_differ
}

spec fn Line.must_stay(self, min_ms: Int) -> Bool {
  @change.micros >= min_ms * 1000
    or @change.micros <= -min_ms * 1000
    or @change.certainty is not :exact
    or @values_differ
}

spec fn increases(lines: [Line]) -> Int { lines.sum(one => max(one.change.micros, 0)) }

// Neither the increases alone nor the decreases alone come to more than a Change can hold.
pub spec fn any_sum_fits(lines: [Line]) -> Bool {
  saved = increases(lines) - lines.sum(one => one.change.micros)
  increases(lines) <= Int.max_value() and saved <= Int.max_value()
}

// The lines that stay in the table, and the number and the sum of those that don't.
pub data Shortlist { lines: List<Line>, left_out: Size, left_out_sum: Change }

pub fn shortlist(lines: [Line], min_ms: Count) -> Shortlist {
  proved require any_sum_fits(lines)
  claim result.lines == lines.filter(one => one.must_stay(min_ms))
  claim result.lines.size + result.left_out == lines.size

  // No time is lost, and the sum needs no mark, since no marked change is in it.
  claim result.lines.sum(one => one.change.micros) + result.left_out_sum.micros
    == lines.sum(one => one.change.micros)
  claim every one in lines {
    if one.change.certainty is not :exact { result.lines.has(one) }
  }

  claim if min_ms == 0 { result.lines == lines and result.left_out == 0 }

  var kept = List<Line>(), micros = 0
  for at, one in lines {
    invariant kept == lines[..at].filter(other => other.must_stay(min_ms))
    invariant kept.sum(other => other.change.micros) + micros
      == lines[..at].sum(other => other.change.micros)
    invariant lines[..at].sum(other => other.change.micros) - increases(lines[..at])
      <= micros
      <= increases(lines[..at])

    if one.is_minor(min_ms) { micros += one.change.micros } else { kept.push(one) }
  }

  left_out = lines.size - kept.size
  Shortlist { lines: kept, left_out, left_out_sum: Change { micros, certainty: :exact } }
}
