// Which step of one capture stands for which step of the other.
import ./likeness { Look }
import ./plan { StepId }

// `now` has the partner of each of BEFORE's steps, and `was` has that of each of AFTER's.
pub type Pairing { pub readonly now: List<StepId?>, pub readonly was: List<StepId?> }

pub fn Pairing.new(before: [Look], after: [Look]) -> Pairing {
  var pairing = Pairing { now: List.filled(before.size, none), was: List.filled(after.size, none) }
  pairing.pair_equal(before.map(look => look.shape), after.map(look => look.shape))
  pairing.pair_equal(before.map(look => look.head), after.map(look => look.head))
  pairing
}

// Pairs the unpaired steps that have equal keys, lowest numbers first.
fn Pairing.pair_equal<K: Key + Copy>(edit self, before: [K], after: [K]) {
  require before.size == @now.size, after.size == @was.size

  var waiting = Map<K, List<StepId>>()  // Each list has its lowest step last.
  for id in reverse 0..before.size {
    if @now[id] is none { waiting.get_or_insert(before[id], []).push(id) }
  }

  for id, key in after {
    if @was[id] is not none { continue }
    edit candidates = waiting.get(key) else continue
    partner = candidates.pop() else continue
    @was[id] = partner
    @now[partner] = id
  }
}
