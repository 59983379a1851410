// The lists of the quarantines that are in force, and of those that have been cleared.
part of quarantines

// `traced` names the other ponds that it closes.
pub data InForce {
  key pond_id: Text,
  name: Text,
  variety: Variety,
  terms: Terms,
  traced: List<Text>,
}

export query in_force(staff: Staff, now: Now, db: State) -> List<InForce> {
  listed(staff, db, closures.sources(db), calendar.today(now))
}

pub fn listed(staff: Staff, db: State, sources: [Source], today: Date) -> List<InForce> {
  found = sources.map(source => InForce {
    pond_id: source.pond,
    name: db.pond(source.pond).name,
    variety: db.pond(source.pond).variety,
    terms: terms_of(staff, find(db, source.pond)),
    traced: db.pond_names(
      db.ranking()
        .filter(id => id != source.pond and is_or_will_be_exposed(source.traced, id, today))
    ),
  })

  found.sorted_by(it => it.terms.since)
}

pub data Cleared { id: Text, name: Text, since: Date, cleared_on: Date, reason: Text }

pub Cleared is fields.Fields

// The latest to be cleared come first.
export query history(staff: Staff, db: State) -> List<Cleared> {
  db.cleared.all().reversed().map(row => Cleared {
    id: row.key(),
    name: db.pond(row.value().pond_id).name,
    since: row.value().quarantine.since,
    cleared_on: row.value().cleared_on,
    reason: access.reason(staff, row.value().quarantine),
  })
}
