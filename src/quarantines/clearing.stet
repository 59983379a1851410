// Clearing a quarantine, and the question that comes first.
part of quarantines

// What clearing a pond would do, by ponds' names. The keeper sends it back, and nothing is cleared
// if any of it has changed. `not_ready` has the traced ponds in `freed` that she couldn't release.
pub data Clearing {
  pond_id: Text,
  decided_at: Moment,
  sick_count: Int,
  freed: List<Text>,
  not_ready: List<Text>,
  still_closed: List<Text>,
}

pub Clearing is Json { decided_at as "set_at" }  // the name that open pages send

pub fn clearing(db: State, pond_id: Str, now: Moment) -> Clearing {
  quarantine = find(db, pond_id)
  source = closures.source(db, quarantine.origin(pond_id))
  left = after_clearing(closures.sources(db), pond_id)
  day = max(calendar.today(now), quarantine.since)
  reached = db.ranking().filter(id => is_or_will_be_exposed(source.traced, id, day))
  freed = reached.filter(id => not is_restricted(left, id, day))
  standings = releases.standings(db, source, day)
  Clearing {
    pond_id,
    decided_at: quarantine.decided_at,
    sick_count: db.sick_count(pond_id),
    freed: db.pond_names(freed),
    not_ready: db.pond_names(freed.filter(id => standings.get(id) is some(:waiting(_)))),
    still_closed: db.pond_names(reached.filter(id => is_restricted(left, id, day))),
  }
}

export mutation clear(staff: Staff, edit db: State, edit tx: Tx, seen: Seen<Clearing>) {
  spec cleared = seen.value.pond_id
  claim if succeeds {
    not db.quarantines.has(cleared) and changes_only_quarantine(old db, db, cleared)
  }

  // No question that's older than a sick result clears its pond.
  claim if succeeds { seen.value.sick_count == (old db).sick_count(cleared) }

  // The quarantine joins the cleared ones just as it was.
  claim if succeeds {
    identical(db.tests, (old db).tests) and any id: Text {
      db.cleared.differs_only_at((old db).cleared, id)
        and db.cleared.row(id) is some(it)
        and it.pond_id == cleared
        and identical((old db).quarantines.row(cleared), some(it.quarantine))
    }
  }

  // A pond stays closed exactly if another quarantine had reached it.
  claim if succeeds {
    every pond: Text {
      every day: Date {
        is_closed(db.quarantines, db.moves, pond, day) == any other: Text {
          other != cleared and closes(old db.quarantines, old db.moves, other, pond, day)
        }
      }
    }
  }

  access.permit(tx.role, :quarantine)
  pond_id = seen.value.pond_id
  seen.check_unchanged(clearing(db, pond_id, tx.now))
  quarantine = find(db, pond_id)
  before = closures.grounds(db)
  db.quarantines.remove(pond_id)
  db.cleared.insert(tx.new_id(), ClearedQuarantine {
    pond_id,
    quarantine,
    cleared_on: calendar.today(tx.now),
  })

  replan(staff, edit db, edit tx, before)
}
