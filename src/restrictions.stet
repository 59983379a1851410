// Puts all the quarantines together. Restrictions are never saved, but always worked out from the
// quarantines that are in force, so clearing one can't disturb another.
import time { Date }
import ./tracing { Period, Trace, is_exposed }

// A quarantined pond, its first day, and where its fish went.
pub data Source { pond: Text, since: Date, traced: Trace }

// When each restricted pond is closed, by its id. The periods may overlap.
pub type Restrictions = Map<Text, List<Period>>

pub fn is_restricted(restrictions: Restrictions, pond: Str, day: Date) -> Bool {
  claim result == (restrictions.get(pond) is some(all) and any it in all { it.has(day) })

  (restrictions.get(pond) else return false).any(period => period.has(day))
}

// The first day on which a pond was closed or will be, even if it has been released since.
pub fn first_closed(restrictions: Restrictions, pond: Str) -> Date? {
  claim if result is some(first) { is_restricted(restrictions, pond, first) }
  claim every day: Date {
    if is_restricted(restrictions, pond, day) { result is some(first) and first <= day }
  }

  (try restrictions.get(pond)).map(period => period.from).min()
}

// The same, but leaving out the periods that are over.
pub fn closed_from(restrictions: Restrictions, pond: Str, today: Date) -> Date? {
  claim if result is some(first) { is_restricted(restrictions, pond, max(first, today)) }
  claim every day: Date {
    if day >= today and is_restricted(restrictions, pond, day) {
      result is some(first) and first <= day
    }
  }

  (try restrictions.get(pond)).filter(it => not it.is_over(today)).map(it => it.from).min()
}

pub fn combined(sources: [Source]) -> Restrictions {
  claim every pond: Text {
    every day: Date {
      is_restricted(result, pond, day) == any it in sources { is_exposed(it.traced, pond, day) }
    }
  }

  var restrictions = Restrictions()
  for done, source in sources {
    invariant every pond: Text {
      every day: Date {
        is_restricted(restrictions, pond, day)
          == any i in 0..done { is_exposed(sources[i].traced, pond, day) }
      }
    }

    add_trace(edit restrictions, source.traced)
  }

  restrictions
}

fn add_trace(edit restrictions: Restrictions, traced: Trace) {
  claim every pond: Text {
    every day: Date {
      is_restricted(restrictions, pond, day)
        == (is_restricted(old restrictions, pond, day) or is_exposed(traced, pond, day))
    }
  }

  for pond, exposures in traced {
    invariant every other: Text {
      every day: Date {
        is_added = not _rest.has(other) and is_exposed(traced, other, day)
        is_restricted(restrictions, other, day)
          == (is_restricted(old restrictions, other, day) or is_added)
      }
    }

    restrictions.get_or_insert(pond, []).append(exposures.map(it => it.period))
  }
}

// What would be left if this pond were cleared.
pub fn after_clearing(sources: [Source], cleared: Str) -> Restrictions {
  // A pond stays closed exactly if another quarantine reaches it.
  claim every pond: Text {
    every day: Date {
      is_restricted(result, pond, day) == any other in sources {
        other.pond != cleared and is_exposed(other.traced, pond, day)
      }
    }
  }

  combined(sources.filter(source => source.pond != cleared))
}
