// The calls about a quarantine. Each job has a file in quarantines/, and this one has what they
// share. They're parts of one module, since a call's address has its module's name.
import calls
import calls { Edit, Seen }
import fields
import time
import time { Date }
import server/backend { Now, Staff, Tx }
import server/private_rows { Private }
import ../share/varieties { Variety }
import ./access
import ./calendar
import ./closures
import ./closures { closed_only_by }
import ./exposure { closes, is_closed }
import ./ponds
import ./ponds { RankedPond }
import ./releases
import ./replanning { replan }
import ./restrictions { Source, after_clearing, combined, is_restricted }
import ./roles { Role }
import ./state { ClearedQuarantine, Note, Quarantine, State }
import ./tracing { keeps_closed }

part quarantines/listing, quarantines/setting, quarantines/clearing, quarantines/putting_back

pub data Terms { since: Date, reason: Note }

pub fn terms_of(staff: Staff, quarantine: Quarantine) -> Terms {
  Terms { since: quarantine.since, reason: access.reason(staff, quarantine) }
}

pub fn find(db: State, pond_id: Str) -> Quarantine {
  db.quarantines.get(pond_id) else fail calls.not_found("That pond isn't in quarantine now.")
}

pub spec fn changes_only_quarantine(before: State, after: State, pond_id: Str) -> Bool {
  after.quarantines.differs_only_at(before.quarantines, pond_id)
    and identical(after.moves, before.moves)
    and identical(after.ponds, before.ponds)
}
