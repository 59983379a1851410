// The forms for a new visit, and for changing one.
import editing { Draft }
import router
import ../../src/account
import ../../src/tour
import ../../src/visits { Request }
import ./layout { Shell }
import ./planner { Planner }

view PlanScreen() at "/plan" in Shell {
  live me = await Server.account.me()
  live tour = await Server.tour.ponds()
  var draft = Draft<Request>.blank()

  <title>"Plan a visit"</title>
  <hgroup>
    <h1>"Plan a visit"</h1>
    <p>
      "Boots can carry disease, so every tour starts at the ponds that need the most protection."
    </p>
  </hgroup>
  if @tour.is_empty() {
    <p class="empty">"The farm has no ponds to show yet."</p>
  } else {
    <form
      class="full-width"
      edits={edit @draft}
      key="new visit"
      on.submit={
        id = await Server.visits.request(form)
        form.reset()
        router.push("/visits/{id}")
      }
    >
      <Planner request={edit @draft} tour={@tour} today={@me.today}>
        <button class="primary">"Get my pass"</button>
      </Planner>
    </form>
  }
}

view ChangeScreen(id: Text) at "/visits/{id}/change" in Shell {
  live me = await Server.account.me()
  live tour = await Server.tour.ponds_to_change(id)
  live request = await Server.visits.to_change(id)
  var draft = Draft.of(@request)

  <title>"Change your visit"</title>
  <h1>"Change your visit"</h1>
  <form
    class="full-width"
    edits={edit @draft}
    key={id}
    on.submit={
      await Server.visits.change(id, form)
      router.push("/visits/{id}")
    }
  >
    <Planner request={edit @draft} tour={@tour} today={@me.today}>
      <button class="primary">"Save"</button>
      <button type="button" on.click={router.push("/visits/{id}")}>"Cancel"</button>
    </Planner>
  </form>
}
