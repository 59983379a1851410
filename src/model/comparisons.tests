// What the server has to agree with the model on, after every event.
import ../farm { Farm, pond_names }
import ../passes
import ../traces { Report }
import ./events { Scene }
import ./farm_model { Model, Person, date, names, sorted_names }

pub fn compare(scene: Scene, model: Model) {
  expect scene.farm.cleared() == model.cleared.map(it => it.id)
  for dealer in [Person.ann, :bo] {
    passes = scene.client(dealer).send(Server.passes.mine())
    expect passes.size == model.visits.count(it => it.dealer == dealer)
    for visit in model.visits.filter(it => it.dealer == dealer) {
      pass = passes.first_where(it => it.id == visit.id) else panic("a pass is missing")
      expect pass.day == date(visit.day) and (pass.status is :booked) == visit.is_booked
      expect pass.route.map(stop => stop.name) == visit.route.map(pond => pond_names[pond])
      left_out = [0, 1, 2, 3, 4].filter(it => visit.wanted[it] and not visit.route.has(it))
      if visit.is_booked { expect pass.left_out.sorted() == sorted_names(left_out) }
    }
  }

  for pond in model.ranking { compare_visits_at(scene.farm, model, pond) }
  for pond, since in model.since {
    report = scene.farm.report(pond_names[pond])
    expect report.terms.since == date(since)
    compare_boots(report, model, pond)
    compare_standings(report, model, pond)
    compare_other_closures(report, model, pond)
  }
}

// A pond's visits had it on some route on their own day, or are later and have it now.
fn compare_visits_at(farm: Farm, model: Model, pond: Int) {
  expected = model.visits.filter(
    it => it.walked().has(pond) or (it.day > model.today and it.route.has(pond))
  )
  rows = farm.visits_at(pond_names[pond])
  expect rows.map(it => it.id).sorted() == expected.map(it => it.id).sorted()
  for visit in expected {
    lost = model.ranking.filter(it => visit.walked().has(it) and not visit.route.has(it))
    row = rows.first_where(it => it.id == visit.id) else never
    expect row.lost.replace(",", "").words().list().map(it => Text(it)).sorted()
      == sorted_names(lost)
  }
}

fn compare_standings(report: Report, model: Model, source: Int) {
  arrivals = model.spread(source, model.today).0
  traced = model.ranking.filter(pond => pond != source and arrivals.any(it => it.0 == pond))
  expect report.reach.contacts.size == 1 + traced.size
  for pond in traced {
    contact = report.reach.contacts.first_where(it => it.name == pond_names[pond])
    expect contact?.standing == model.standing(source, pond)
  }

  left = model.sick_on(model.today, model.since.keys().filter(it => it != source))
  not_ready = traced.filter(it => not left.has(it) and model.standing(source, it) is :waiting(_))
  expect report.clearing.not_ready == names(not_ready)
}

// A pond is said to be closed by just the other quarantines that close it today.
fn compare_other_closures(report: Report, model: Model, source: Int) {
  for contact in report.reach.contacts {
    pond = pond_names.find(contact.name) else never
    others = model.since.keys().filter(it => it != source)
    closing = others.filter(it => model.sick_on(model.today, [it]).has(pond))
    expect contact.also_from.sorted() == sorted_names(closing)
    begins_later = others.has(pond) and model.since[pond] > model.today
    expect contact.own_begins == if begins_later { some(date(model.since[pond])) } else { none }
  }
}

// A quarantine lists the dealers who may have stood at a pond that it had reached, and every other
// pond that their boots could have gone on to.
fn compare_boots(report: Report, model: Model, source: Int) {
  visitors = report.reach.visitors
  for visit in model.visits {
    sick = model.sick_on(visit.day, [source])
    exposed = model.ranking.filter(it => sick.has(it) and visit.walked().has(it))
    next = model.ranking.filter(pond => {
      not sick.has(pond) and exposed.any(it => visit.could_walk(it, pond))
    })

    listed = visitors.filter(it => it.visit_id == visit.id)
    expect listed.size == min(1, exposed.size)
    expect listed.all(it => it.exposed.sorted() == sorted_names(exposed))
    for visitor in listed { expect visitor.went_on_to.sorted() == sorted_names(next) }
  }
}
