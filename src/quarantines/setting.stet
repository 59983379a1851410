// Setting a quarantine, and changing its first day or its reason.
part of quarantines

// A slip in the month or the year mustn't leave a sick pond open.
const most_days_ahead = 21

fn Terms.saved(self, now: Moment) -> Quarantine {
  if time.days_between(calendar.today(now), @since) > most_days_ahead {
    fail calls.invalid("A quarantine has to begin within {most_days_ahead} days.", field: "since")
  }

  Quarantine { since: @since, reason: Private(access.farm_id, @reason), decided_at: now }
}

// The ponds for the keeper's form, which nobody else can open.
export query candidates(staff: Staff, now: Now, db: State) -> List<RankedPond> {
  access.permit(staff.role, :quarantine)
  ponds.ranked(db, calendar.today(now))
}

export mutation set(staff: Staff, edit db: State, edit tx: Tx, pond_id: Text, terms: Terms) {
  claim succeeds
    == (old tx.role >= Role.keeper.rank()
      and (old db).ponds.has(pond_id)
      and not (old db).quarantines.has(pond_id)
      and time.days_between(calendar.today(old tx.now), terms.since) <= 21)
  claim if succeeds {
    db.quarantines.row(pond_id) is some(it) and it.since == terms.since and it.releases.is_empty()
  }

  claim if succeeds { changes_only_quarantine(old db, db, pond_id) }

  access.permit(tx.role, :quarantine)
  pond = ponds.find(db, pond_id)
  if db.quarantines.get(pond_id) is some(saved) {
    fail calls.invalid(
      "Nothing was saved. {pond.name} has a quarantine from {saved.since}, so change that one.",
      field: "pond_id",
    )
  }

  before = closures.grounds(db)
  db.quarantines.insert(pond_id, terms.saved(tx.now))
  replan(staff, edit db, edit tx, before)
}

// To correct the date by clearing the pond and starting again would open it for a moment.
// `sick_count` is the pond's as the form was opened. It isn't among the terms, since a form that's
// open follows those.
export mutation change(
  staff: Staff,
  edit db: State,
  edit tx: Tx,
  pond_id: Text,
  sick_count: Int,
  change: Edit<Terms>,
) -> Terms {
  // A form that's older than a sick result opens its pond on no day.
  claim if succeeds and sick_count != (old db).sick_count(pond_id) {
    (old db).quarantines.row(pond_id) is some(was) and every day: Date {
      if day >= was.since { is_closed(db.quarantines, db.moves, pond_id, day) }
    }
  }

  claim if succeeds and sick_count != (old db).sick_count(pond_id) {
    (old db).quarantines.row(pond_id) is some(was) and result.since <= was.since
  }

  claim if succeeds { db.quarantines.row(pond_id)?.since == result.since }
  claim if succeeds {
    db.quarantines.row(pond_id)?.releases == (old db).quarantines.row(pond_id)?.releases
  }

  claim if succeeds { changes_only_quarantine(old db, db, pond_id) }

  access.permit(tx.role, :quarantine)
  saved = find(db, pond_id)
  terms = change.over(terms_of(staff, saved))
  if terms.since > saved.since and sick_count != db.sick_count(pond_id) {
    fail calls.invalid(
      "Nothing was saved. A sick result has come in for {db.pond(pond_id).name} since you opened this form.",
      field: "since",
    )
  }

  before = closures.grounds(db)
  db.quarantines.put(pond_id, Quarantine { ..terms.saved(tx.now), releases: saved.releases })
  replan(staff, edit db, edit tx, before)
  terms
}
