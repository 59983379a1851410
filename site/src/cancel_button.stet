// Cancels a visit, after asking. The keeper can tell the dealer why.
import calls
import locale
import widgets/dialog
import ../../src/passes { Pass }
import ../../src/visits { Booking }
import ./layout { Field }

pub view CancelButton(pass: Pass, asks_why: Bool) {
  live decision = calls.deciding_on(Booking { id: pass.id, day: pass.day })
  var is_asking = false

  <button class="ghost end" on.click={@is_asking = true}>"Cancel visit"</button>
  if @is_asking {
    <dialog.AlertDialog aria-label="Cancel this visit?" on.close={@is_asking = false}>
      <form
        on.submit={
          await Server.visits.cancel(@decision.seen, form)
          @is_asking = false
        }
      >
        <h2>"Cancel the visit on {locale.date(pass.day, :month_and_day)}?"</h2>
        if asks_why {
          <Field label="What to tell {pass.dealer}" name="reason" autocomplete="off"/>
        }
        <footer>
          <button type="button" on.click={@is_asking = false}>"Keep it"</button>
          <button class="danger">"Cancel it"</button>
        </footer>
      </form>
    </dialog.AlertDialog>
  }
}
