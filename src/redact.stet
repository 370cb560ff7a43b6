// Replaces private names. Steps refer to a name by its place in the pool, so replacing it there
// changes every use of it alike.
import ./capture { Capture }
import ./names { Kind, Name }

// This is never given the real text, so nothing of that text can be worked out from the result.
fn stand_in(kind: Kind, number: Int) -> Name {
  claim result.kind == kind

  Name { kind, text: "{kind.name}_{number}" }
}

// The replacements agree with those in a plain copy of the capture whose pool is `like`.
pub fn without_private_names(take original: Capture, like: [Name] = []) -> Capture {
  claim identical(result, Capture { ..old original, names: result.names })
  claim result.names.size == (old original).names.size
  claim every id, name in (old original).names {
    number = like.find(name) else like.size + id
    result.names[id] == if name.kind is :builtin { name } else { stand_in(name.kind, number) }
  }

  // Names that were different stay different, so the copy still tells them apart.
  claim every id, name in (old original).names {
    every other in 0..id {
      name == (old original).names[other] or result.names[id] != result.names[other]
    }
  }

  numbers = names.numbered_like(original.names, like)
  var pool = List<Name>()
  for id, name in original.names {
    pool.push(if name.kind.is_private { stand_in(name.kind, numbers[id]) } else { name })
  }

  Capture { ..original, names: pool }
}

// Two copies share a name exactly where their originals do, which is all that `compare` asks of
// names besides their kinds.
pub proof fn copies_agree(before: Capture, after: Capture) {
  require names.has_no_repeats(before.names)
  claim every was, earlier in without_private_names(before).names {
    every now, later in without_private_names(after, like: before.names).names {
      (earlier == later) == (before.names[was] == after.names[now])
    }
  }
}
