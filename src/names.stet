// The pool of names, which holds all of a capture's text.

pub table Kind | code: Int | is_private: Bool {
  builtin      | 0         | false  // the vendor's own, such as the function `sum`
  table        | 1         | true
  index        | 2         | true
  column       | 3         | true
  value        | 4         | true
  function     | 5         | true
  subplan      | 6         | true
}

pub data Name { kind: Kind, text: Text }
