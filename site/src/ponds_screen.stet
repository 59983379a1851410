// The staff's list of ponds, which the keeper ranks by dragging.
import icons { Icon }
import locale
import time { Date }
import extra/sortable { Sortable }
import ../../share/first_day { has_begun }
import ../../src/account
import ../../src/ponds { RankedPond }
import ./layout { Shell }
import ./pond_forms { EditPondDialog, NewPondDialog }
import ./pond_picture { PondPicture }

view PondsScreen() at "/ponds" in Shell {
  live me = await Server.account.me()
  live saved = await Server.ponds.list()
  live ranked =
    after_drags(@saved, Server.ponds.rank.pending.map(call => (call.args.id, call.args.above)))
  live may_edit = @me.may.has(:keep_ponds)
  var is_adding = false
  var edited_id: Text? = none

  <title>"Ponds"</title>
  <header>
    <hgroup>
      <h1>"Ponds"</h1>
      <p>
        "Every route follows this order."
        if @may_edit { " Drag a pond up to give it more protection." }
      </p>
    </hgroup>
    if @may_edit {
      <button class="primary" on.click={@is_adding = true}>"Add a pond"</button>
    }
  </header>
  if @ranked.is_empty() {
    <p class="empty">"The keeper hasn't added any ponds yet."</p>
  } else {
    <div class="ranking">
      <p class="eyebrow"><Icon name={icons.shield_check}/>"Most protected, visited first"</p>
      if @may_edit {
        <Sortable
          items={@ranked}
          id={pond => pond.id}
          name={pond => pond.details.name}
          label="Ponds"
          on.move={Server.ponds.rank(value.id, value.before)}
        >
          view row(pond) {
            <PondRow pond={pond} today={@me.today}>
              <button
                class="ghost icon"
                aria-label="Edit {pond.details.name}"
                on.click={@edited_id = pond.id}
              >
                <Icon name={icons.pencil}/>
              </button>
            </PondRow>
          }
        </Sortable>
      } else {
        <ul class="list">
          for pond in @ranked { <li><PondRow pond={pond} today={@me.today}/></li> }
        </ul>
      }
      <p class="eyebrow"><Icon name={icons.footprints}/>"Least protected, visited last"</p>
    </div>
  }
  if @is_adding { <NewPondDialog on.close={@is_adding = false}/> }
  if @saved.first_where(pond => pond.id == @edited_id) is some(pond) {
    <EditPondDialog pond={pond} on.close={@edited_id = none}/>
  }
}

// Shows the drags that the server hasn't answered yet.
fn after_drags(take ranked: List<RankedPond>, drags: [(Text, Text?)]) -> List<RankedPond> {
  for (id, above) in drags {
    moved = ranked.remove(ranked.find_where(pond => pond.id == id) else continue)
    ranked.insert(ranked.find_where(pond => pond.id == above) else ranked.size, moved)
  }

  ranked
}

view PondRow(pond: RankedPond, today: Date, children: view()) {
  <div class="pond-row">
    <PondPicture variety={pond.details.variety}/>
    <div class="summary">
      <div class="words">
        <strong class="pond-name">{pond.details.name}</strong>
        <small class="muted">
          {pond.details.variety.label}
          if not pond.details.about.is_blank() { " · {pond.details.about}" }
        </small>
      </div>
      <span class="pond-status"><PondStatus pond={pond} today={today}/></span>
      if not pond.traced_from.is_empty()
          and pond.own_since is some(day)
          and not has_begun(day, today) {
        <a class="badge" href="/quarantines/{pond.id}">
          "Own quarantine from {locale.date(day, :month_and_day)}"
        </a>
      }
    </div>
    children()
  </div>
}

view PondStatus(pond: RankedPond, today: Date) {
  if pond.closed_from is some(day) and day > today {
    <span class="badge warning">"Closes {locale.date(day, :month_and_day)}"</span>
  } else if pond.own_since is some(day) and has_begun(day, today) {
    <a class="badge danger" href="/quarantines/{pond.id}">"Quarantined"</a>
  } else if not pond.traced_from.is_empty() {
    <span class="badge warning">"Traced from {locale.list(pond.traced_from)}"</span>
  } else if pond.details.is_on_tour {
    <span class="status success">"Open"</span>
  } else {
    <span class="badge">"Off the tour"</span>
  }
}
