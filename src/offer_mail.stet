// Tells a customer's people when there's an offer to answer. The mail only links to it, since the
// offer may have been canceled by the time that they read it.
import json { Json }
import server/backend { Tx }
import server/jobs
import ./access
import ./mail_settings { Mailer }
import ./state { database, State }

data Notice { user_id: Text, number: Text }

Notice is Json { is_saved = true }

data OfferMails {}

OfferMails is jobs.Queue {
  name = "offer_mails"
  Value = Notice
}

// Call this in the change that makes the offer, so that a crash can't save one without the other.
pub fn queue(db: State, edit tx: Tx, number: Str, company_id: Str) {
  for user_id in access.linked_to(db, company_id) {
    OfferMails {}.add(edit tx, company_id, Notice { user_id, number })
  }
}

// Runs until the server stops. `account_mail.send_links` logs what's wrong with the settings.
//
// A mail is given up after three days, where those in customer_mail.stet never are. That's why
// there are two queues.
pub fn send_queued() {
  (mailer, site_url) = mail_settings.read() catch _ { return }
  OfferMails {}.run_calls(
    database,
    :one_peer,
    job => send(mailer, site_url, job),
    options: jobs.Options { give_up: :after(72h) },
  )
}

// If this fails, it's called again later. So it looks each time at whether the mail is still due.
fn send(mailer: Mailer, site_url: Href, job: jobs.Job<Notice>) {
  Notice { user_id, number } = job.value
  member = database.members().get(user_id) else return
  if not access.can_answer_now(database.state(), member, number) { return }

  link: Href = "{site_url}/orders/{number}"
  text = "We've measured the rolls of order {number}. You can see our offer, and accept or dispute it, here:\n\n{link}\n"
  mailer.send(member.name, "Our offer on order {number}", text, job.idempotency_key)
}
