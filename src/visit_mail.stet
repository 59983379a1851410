// Tells a dealer that the farm has changed their visit. The mail only links to the pass, so it
// can't go out of date, or spread word of which pond is closed.
import error
import json { Json }
import smtp
import server/backend { Tx }
import server/jobs
import server/mail
import ./access
import ./mail_settings
import ./mail_settings { Mailer }
import ./state { database }

// Whatever the mail says of the visit is looked up as it's sent.
data Notice { dealer_id: Text, visit_id: Text }

Notice is Json {
  is_saved = true
  removed = ["day"]
}

data Notices {}

Notices is jobs.Queue {
  name = "visit_notices"
  Value = Notice
}

// A notice waits this long, and a later one replaces it, so that a run of changes makes one mail.
const settling_time = 2m

pub fn notify(edit tx: Tx, dealer_id: Str, visit_id: Str) {
  Notices {}.remove_for(edit tx, visit_id)
  Notices {}.add(edit tx, visit_id, Notice { dealer_id, visit_id })
}

// Runs until the server stops. account_mail.stet logs what's wrong with the settings.
pub fn send_notices() {
  (mailer, site_url) = (mail_settings.mailer(), mail_settings.site_url()) catch _ { return }
  Notices {}.run_calls(database, :one_peer, job => send(mailer, site_url, job))
}

// If this fails, it's called again later.
fn send(mailer: Mailer, site_url: Href, job: jobs.Job<Notice>) {
  time_left = job.added_at + settling_time - Clock.now()
  if time_left > 0s { fail jobs.again_in(time_left) }

  dealer = database.members().get(job.value.dealer_id) else return
  if dealer.disabled { return }
  address = smtp.Address.parse_international(dealer.name)
    else fail jobs.give_up(error.other("a dealer's address can't be mailed"))
  stored = database.state().visits.get(job.value.visit_id) else panic("no visit is ever removed")
  day = access.day_of(stored)
  link: Href = "{site_url}/visits/{job.value.visit_id}"
  message = smtp.Mail {
    sender: smtp.Mailbox { name: "", address: mailer.sender },
    to: [smtp.Mailbox { name: "", address }],
    subject: "Your visit on {day} has changed",
    text: "The farm has changed your visit. Please look at your pass before you come:\n\n{link}\n",
  }

  // A mailbox hides a second mail with the same key, and the day may differ at the next try.
  jobs.require_sent(mail.try_send_smtp(mailer.relay, "{job.idempotency_key}-{day}", message))
}
