// The keeper's forms for a pond.
import editing { Draft }
import widgets/dialog
import ../../share/varieties { Variety }
import ../../src/ponds { Details, RankedPond }
import ./layout { Field }

pub view NewPondDialog(on.close) {
  var draft = Draft<Details>.blank().preset((edit pond) => {
    pond.variety.set(:kohaku)
    pond.is_on_tour.set(true)
  })

  <dialog.Dialog aria-label="Add a pond" on.close={on.close()}>
    <form
      edits={edit @draft}
      key="new pond"
      on.submit={
        _ = await Server.ponds.add(form)
        form.reset()
        await on.close()
      }
    >
      <h2>"Add a pond"</h2>
      <PondFields pond={edit @draft}/>
      <footer>
        <button type="button" on.click={on.close()}>"Cancel"</button>
        <button class="primary">"Add pond"</button>
      </footer>
    </form>
  </dialog.Dialog>
}

pub view EditPondDialog(pond: RankedPond, on.close) {
  var draft = Draft.of(pond.details)

  <dialog.Dialog aria-label="Edit pond" on.close={on.close()}>
    <form
      edits={edit @draft}
      key={pond.id}
      on.submit={
        await Server.ponds.update(pond.id, form)
        await on.close()
      }
    >
      <h2>"Edit {pond.details.name}"</h2>
      <PondFields pond={edit @draft}/>
      <footer>
        <button type="button" on.click={on.close()}>"Cancel"</button>
        <button class="primary">"Save"</button>
      </footer>
    </form>
  </dialog.Dialog>
}

view PondFields(edit pond: Draft<Details>) {
  <Field label="Name" value={edit @pond.name} required autofocus/>
  <label>
    "Main variety"
    <select value={edit @pond.variety}>
      for variety in Variety.all { <option value={variety.name}>{variety.label}</option> }
    </select>
  </label>
  <div>
    <label>"What dealers will find there" <textarea value={edit @pond.about}></textarea></label>
  </div>
  <label><input type="checkbox" checked={edit @pond.is_on_tour}/>"Dealers can ask to see it"</label>
}

// No pond is chosen at first, so that nobody sends the top one by mistake.
pub view PondSelect(label: Str, ranked: [RankedPond], ...select) {
  <div>
    <label>
      {label}
      <select required ...>
        <option value="">"Choose a pond"</option>
        for pond in ranked { <option value={pond.id}>{pond.details.name}</option> }
      </select>
    </label>
  </div>
}
