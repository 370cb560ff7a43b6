// The pool of names, which holds all of a capture's text.

pub table Kind | code: Int | is_private: Bool {
  builtin      | 0         | false  // the vendor's own, such as the function `sum`
  table        | 1         | true
  index        | 2         | true
  column       | 3         | true
  value        | 4         | true
  function     | 5         | true
  subplan      | 6         | true
}

pub data Name { kind: Kind, text: Text }

pub spec fn has_no_repeats(pool: [Name]) -> Bool {
  every id, name in pool {
    every other in 0..id { name != pool[other] }
  }
}

// Gives each name in `pool` a number that can be compared with the places in `other`. A name that's
// there too gets its place there, and the rest get numbers past its end.
pub fn numbered_like(pool: [Name], other: [Name]) -> List<Int> {
  claim result.size == pool.size
  claim every id, name in pool { result[id] == (other.find(name) else other.size + id) }

  var places = Map<Name, Int>()
  for id, name in other {
    invariant every known: Name { places.get(known) == other[..id].find(known) }

    if not places.has(name) { places[name] = id }
  }

  List.filled_by(pool.size, id => places.get(pool[id]) else other.size + id)
}
