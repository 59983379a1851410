// What NOTES.md means by a restricted pond, in terms of the saved rows. Claims are stated in these
// words, so they mustn't use the code that traces.
import time { Date }
import server/store
import ./state { LoggedMove, MoveIndexes, Quarantine }
import ./tracing { Move, Origin, could_reach }

pub type MoveTable = store.Table<Text, LoggedMove, store.InMemory, MoveIndexes>
pub type QuarantineTable = store.Table<Text, Quarantine>

pub spec fn logged(moves: MoveTable) -> List<Move> { moves.entries().map(row => row.1.move) }

// Whether the quarantine on `source`, if there is one, has reached `pond` by `day`, with fish that
// no release covers by then.
pub spec fn closes(
  quarantines: QuarantineTable,
  moves: MoveTable,
  source: Str,
  pond: Str,
  day: Date,
) -> Bool {
  quarantine = quarantines.row(source) else return false
  origin = Origin { pond: source, since: quarantine.since, releases: quarantine.releases }
  could_reach(origin, logged(moves), pond, day)
}

pub spec fn is_closed(
  quarantines: QuarantineTable,
  moves: MoveTable,
  pond: Str,
  day: Date,
) -> Bool {
  any source: Text { closes(quarantines, moves, source, pond, day) }
}

pub spec fn has_no_release_after(quarantines: QuarantineTable, day: Date) -> Bool {
  every source: Text {
    if quarantines.row(source) is some(quarantine) {
      every release in quarantine.releases { release.day <= day }
    }
  }
}

// From the last release on, no pond reopens by itself.
pub proof fn stays_closed(quarantines: QuarantineTable, moves: MoveTable, today: Date) {
  claim every pond: Text {
    every day: Date {
      every later: Date {
        if has_no_release_after(quarantines, today)
            and today <= day <= later
            and is_closed(quarantines, moves, pond, day) {
          is_closed(quarantines, moves, pond, later)
        }
      }
    }
  }
}
