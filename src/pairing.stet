// Which step of one capture stands for which step of the other.
import ./likeness { Look }
import ./plan { StepId }

// `now` has the partner of each of BEFORE's steps, and `was` has that of each of AFTER's.
pub type Pairing { pub readonly now: List<StepId?>, pub readonly was: List<StepId?> }
  // A step has one partner at most, and is its partner's partner.
  claim every id, partner in @now {
    if partner is some(other) { other < @was.size and @was[other] == id }
  }
  claim every id, partner in @was {
    if partner is some(other) { other < @now.size and @now[other] == id }
  }

pub fn Pairing.new(before: [Look], after: [Look]) -> Pairing {
  claim result.now.size == before.size and result.was.size == after.size

  // Only steps that are alike are paired, and no two that are alike are both left over.
  claim every was, partner in result.now {
    if partner is some(now) {
      before[was].shape == after[now].shape or before[was].head == after[now].head
    }
  }

  claim every was, earlier in before {
    every now, later in after {
      if earlier.head == later.head { result.now[was] is not none or result.was[now] is not none }
    }
  }

  // Two that are alike all the way down aren't both given partners that are less so.
  claim every was, earlier in before {
    every now, later in after {
      if earlier.shape == later.shape {
        (result.now[was] is some(other) and after[other].shape == earlier.shape)
          or (result.was[now] is some(other) and before[other].shape == later.shape)
      }
    }
  }

  var pairing = Pairing { now: List.filled(before.size, none), was: List.filled(after.size, none) }
  pairing.pair_equal(before.map(look => look.shape), after.map(look => look.shape))
  pairing.pair_equal(before.map(look => look.head), after.map(look => look.head))
  pairing
}

// Pairs the unpaired steps that have equal keys, lowest numbers first.
fn Pairing.pair_equal<K: Key + Copy>(edit self, before: [K], after: [K]) {
  require before.size == @now.size, after.size == @was.size
  claim @now.size == before.size and @was.size == after.size
  claim every id, partner in @now {
    partner == (old @now)[id]
      or ((old @now)[id] is none and partner is some(other) and before[id] == after[other])
  }

  claim every was, key in before {
    every now, other in after {
      key != other or @now[was] is not none or @was[now] is not none
    }
  }

  var waiting = Map<K, List<StepId>>()  // Each list has its lowest step last.
  for id in reverse 0..before.size {
    invariant every key, ids in waiting {
      every at, one in ids {
        id <= one < before.size
          and before[one] == key
          and @now[one] is none
          and every later in at + 1..ids.size { ids[later] < one }
      }
    }

    invariant every one in id..before.size {
      @now[one] is not none or (waiting.get(before[one]) is some(ids) and ids.has(one))
    }

    if @now[id] is none { waiting.get_or_insert(before[id], []).push(id) }
  }

  for id, key in after {
    invariant every known, ids in waiting {
      every at, one in ids {
        one < before.size
          and before[one] == known
          and @now[one] is none
          and every later in at + 1..ids.size { ids[later] < one }
      }
    }

    invariant every one in 0..before.size {
      @now[one] is not none or (waiting.get(before[one]) is some(ids) and ids.has(one))
    }

    invariant every was in 0..before.size {
      every now in 0..id {
        before[was] != after[now] or @now[was] is not none or @was[now] is not none
      }
    }

    if @was[id] is not none { continue }
    edit candidates = waiting.get(key) else continue
    partner = candidates.pop() else continue
    @was[id] = partner
    @now[partner] = id
  }
}
