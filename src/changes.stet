// How each step's time changed between two captures.
import ./capture { Work }
import ./likeness { Look }
import ./pairing { Pairing }
import ./plan { StepId }
import ./profile { Total }

// What a change says about the true one, which missing workers may be hiding.
pub type Certainty = exact | at_least | at_most | unknown

pub data Change { micros: Int, certainty: Certainty }

table certainty(is_before_partial: Bool, is_after_partial: Bool) -> Certainty {
  false | false => :exact
  false | true  => :at_least
  true  | false => :at_most
  true  | true  => :unknown
}

pub fn between(before: Total, after: Total) -> Change {
  Change {
    micros: after.micros - before.micros,
    certainty: certainty(before.is_partial, after.is_partial),
  }
}

// One capture's steps.
pub data Side { looks: [Look], own: [Work] } where looks.size == own.size

// An absent step counts as exactly zero.
fn Side.time(self, id: StepId?) -> Total {
  work = @own[id else return Total { micros: 0, is_partial: false }]
  Total { micros: work.counters.micros, is_partial: work.is_partial }
}

// A pair of steps, or a step that has no partner.
pub data Line { was: StepId?, now: StepId?, change: Change, values_differ: Bool }

fn line(before: Side, was: StepId?, after: Side, now: StepId?) -> Line {
  values_differ = was is some(earlier)
    and now is some(later)
    and before.looks[earlier].values != after.looks[later].values
  Line { was, now, change: between(before.time(was), after.time(now)), values_differ }
}

fn Line.is_unchanged(self, before: Side, after: Side) -> Bool {
  (some(was), some(now)) = (@was, @now) else return false
  @change == Change { micros: 0, certainty: :exact }
    and before.own[was].executions() == after.own[now].executions()
    and not @values_differ
}

// The lines to print, with the largest increase first.
pub fn listed(before: Side, after: Side, pairs: Pairing) -> List<Line> {
  require pairs.now.size == before.own.size, pairs.was.size == after.own.size

  // The sort is stable, so this is the order of ties.
  var lines = List<Line>()
  for now, was in pairs.was { lines.push(line(before, was, after, now)) }
  for was, now in pairs.now {
    if now is none { lines.push(line(before, was, after, none)) }
  }

  lines.retain(one => not one.is_unchanged(before, after))
  lines.sort_by_int(one => -one.change.micros)
  lines
}
