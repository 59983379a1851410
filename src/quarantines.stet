// The calls about a quarantine. Each job has a file in quarantines/, and this one has what they
// share. They're parts of one module, since a call's address has its module's name.
//
// The keeper's screen may be old, so it sends back what it showed. Two values are there only to
// catch that:
// - A quarantine's `decided_at` changes whenever it's set, changed or put back. It stops an old
//   question from clearing a quarantine that isn't the one that she was asked about, even if the
//   two look alike. A sick result leaves it as it is.
// - A pond's `sick_count` goes up with each sick result, and outlasts the test and the quarantine.
//   It stops a question from before the result from clearing the pond, and a "Change" form from
//   before it from making the first day later.
//
// The rest is caught by what she saw: `clear` compares the ponds that would reopen, and `change`
// the terms. `set` and `put_back` open no pond, so they go by what's saved now.
import calls
import calls { Edit, Seen }
import fields
import json { Json }
import time
import time { Date }
import server/backend { Now, Staff, Tx }
import server/private_rows { Private }
import ../share/varieties { Variety }
import ./access
import ./calendar
import ./closures
import ./exposure { closes, is_closed }
import ./ponds
import ./ponds { RankedPond }
import ./releases
import ./replanning { replan }
import ./restrictions { Source, after_clearing, combined, is_restricted }
import ./roles { Role }
import ./state { ClearedQuarantine, Note, Quarantine, State }
import ./tracing { is_or_will_be_exposed }

part quarantines/listing, quarantines/setting, quarantines/clearing, quarantines/putting_back

pub data Terms { since: Date, reason: Note }

pub fn terms_of(staff: Staff, quarantine: Quarantine) -> Terms {
  Terms { since: quarantine.since, reason: access.reason(staff, quarantine) }
}

pub fn find(db: State, pond_id: Str) -> Quarantine {
  db.quarantines.get(pond_id) else fail calls.not_found("That pond isn't in quarantine now.")
}

pub spec fn changes_only_quarantine(before: State, after: State, pond_id: Str) -> Bool {
  after.quarantines.differs_only_at(before.quarantines, pond_id)
    and identical(after.moves, before.moves)
    and identical(after.ponds, before.ponds)
}
