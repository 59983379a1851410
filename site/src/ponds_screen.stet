// The staff's list of ponds.
import ../../src/account
import ../../src/ponds { RankedPond }
import ./layout { Shell }
import ./pond_forms { NewPondDialog }
import ./pond_picture { PondPicture }

view PondsScreen() at "/ponds" in Shell {
  live me = await Server.account.me()
  live ranked = await Server.ponds.list()
  var is_adding = false

  <title>"Ponds"</title>
  <header>
    <hgroup>
      <h1>"Ponds"</h1>
      <p>"The most protected come first, and every route follows this order."</p>
    </hgroup>
    if @me.may.has(:keep_ponds) {
      <button class="primary" on.click={@is_adding = true}>"Add a pond"</button>
    }
  </header>
  if @ranked.is_empty() {
    <p class="empty">"The keeper hasn't added any ponds yet."</p>
  }
  <ul class="list">
    for pond in @ranked { <li><PondRow pond={pond}/></li> }
  </ul>
  if @is_adding { <NewPondDialog on.close={@is_adding = false}/> }
}

view PondRow(pond: RankedPond) {
  <PondPicture variety={pond.details.variety}/>
  <div>
    <strong class="pond-name">{pond.details.name}</strong><small>{pond.details.about}</small>
  </div>
}
