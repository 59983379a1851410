// A visit as earlier releases saved it. It's upgraded as it's read.
import time { Date }
import server/store
import ./state { Note, VisitStatus }
import ./trails { Trail }

// `earlier_routes` has each route that was replaced on its own day, in turn.
pub data VisitV1 {
  day: Date,
  wanted: List<Text>,
  note: Note,
  route: List<Text>,
  status: VisitStatus = :booked,
  earlier_routes: List<List<Text>> = [],
}

pub VisitV1 is store.Row

// Those routes could gain ponds, so each is taken to end with any that the later ones added.
pub fn VisitV1.trail(self) -> Trail {
  var walks = List<List<Text>>()
  for _, route in reverse @earlier_routes {
    later = walks.last() else @route
    walks.push(route + later.filter(pond => not route.has(pond)))
  }

  var trail = Trail {}
  for _, walk in reverse walks { trail.add(walk) }
  trail
}
