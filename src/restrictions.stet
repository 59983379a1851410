// Puts all the quarantines together. Restrictions are never saved, but always worked out from the
// quarantines that are in force, so clearing one can't disturb another.
import time { Date }
import ./tracing { Trace, is_exposed }

// A quarantined pond, and where its fish went.
pub data Source { pond: Text, traced: Trace }

// The first day on which each restricted pond is closed, by its id.
pub type Restrictions = Map<Text, Date>

pub fn is_restricted(restrictions: Restrictions, pond: Str, day: Date) -> Bool {
  claim result == (restrictions.get(pond) is some(first_day) and first_day <= day)

  (restrictions.get(pond) else return false) <= day
}

pub fn combined(sources: [Source]) -> Restrictions {
  claim every pond: Text {
    every day: Date {
      is_restricted(result, pond, day) == any it in sources { is_exposed(it.traced, pond, day) }
    }
  }

  var restrictions = Restrictions()
  for done, source in sources {
    invariant every pond: Text {
      every day: Date {
        is_restricted(restrictions, pond, day)
          == any i in 0..done { is_exposed(sources[i].traced, pond, day) }
      }
    }

    add_trace(edit restrictions, source.traced)
  }

  restrictions
}

fn add_trace(edit restrictions: Restrictions, traced: Trace) {
  claim every pond: Text {
    restrictions.get(pond) == earlier((old restrictions).get(pond), traced.get(pond)?.day)
  }

  for pond, exposure in traced {
    invariant every other: Text {
      added = if _rest.has(other) { none } else { traced.get(other)?.day }
      restrictions.get(other) == earlier((old restrictions).get(other), added)
    }

    if not is_restricted(restrictions, pond, exposure.day) { restrictions[pond] = exposure.day }
  }
}

spec fn earlier(first: Date?, second: Date?) -> Date? {
  if first is some(a) and (second is not some(b) or a <= b) { first } else { second }
}

// What would be left if this pond were cleared.
pub fn after_clearing(sources: [Source], cleared: Str) -> Restrictions {
  // A pond stays closed exactly if another quarantine reaches it.
  claim every pond: Text {
    every day: Date {
      is_restricted(result, pond, day) == any other in sources {
        other.pond != cleared and is_exposed(other.traced, pond, day)
      }
    }
  }

  combined(sources.filter(source => source.pond != cleared))
}
