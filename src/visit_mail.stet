// Tells a dealer that the farm has changed their visit. The mail only links to the pass, so it
// can't go out of date, or spread word of which pond is closed.
import error
import json { Json }
import smtp
import time { Date }
import server/backend { Tx }
import server/jobs
import server/mail
import ./mail_settings
import ./mail_settings { Mailer }
import ./state { database }

data Notice { dealer_id: Text, visit_id: Text, day: Date }

Notice is Json { is_saved = true }

data Notices {}

Notices is jobs.Queue {
  name = "visit_notices"
  Value = Notice
}

// A notice waits this long, and a later one replaces it, so that a run of changes makes one mail.
const settling_time = 2m

pub fn notify(edit tx: Tx, dealer_id: Str, visit_id: Str, day: Date) {
  Notices {}.remove_for(edit tx, visit_id)
  Notices {}.add(edit tx, visit_id, Notice { dealer_id, visit_id, day })
}

// Runs until the server stops. account_mail.stet logs what's wrong with the settings.
pub fn send_notices() {
  (mailer, site_url) = (mail_settings.mailer(), mail_settings.site_url()) catch _ { return }
  Notices {}.run_calls(database, :one_peer, job => send(mailer, site_url, job))
}

// If this fails, it's called again later.
fn send(mailer: Mailer, site_url: Href, job: jobs.Job<Notice>) {
  time_left = job.added_at + settling_time - Clock.now()
  if time_left > 0s { fail jobs.again_in(time_left) }

  dealer = database.members().get(job.value.dealer_id) else return
  if dealer.disabled { return }
  address = smtp.Address.parse_international(dealer.name)
    else fail jobs.give_up(error.other("a dealer's address can't be mailed"))
  link: Href = "{site_url}/visits/{job.value.visit_id}"
  message = smtp.Mail {
    sender: smtp.Mailbox { name: "", address: mailer.sender },
    to: [smtp.Mailbox { name: "", address }],
    subject: "Your visit on {job.value.day} has changed",
    text: "The farm has changed your visit. Please look at your pass before you come:\n\n{link}\n",
  }

  jobs.require_sent(mail.try_send_smtp(mailer.relay, job.idempotency_key, message))
}
