// Tells a customer's people of what they might otherwise not notice. A job holds all that its mail
// says, and sending it reads no order and no note.
import json { Json }
import server/backend { Tx }
import server/jobs
import ../share/rolls { Meters, Roll, total_meters }
import ./access
import ./mail_settings { Mailer }
import ./state { database, State }

pub data Answered { number: Text, offer: Int, is_accepted: Bool, name: Text, address: Text }

// It has no more of the order than its number, since that may have been another customer's.
pub data Deleted { number: Text, manager: Text, reason: Text }

pub data Shipped { number: Text, shipment: Int, rolls: List<Roll> }

pub data WrittenOff { number: Text, label: Text, meters: Meters, reason: Text }

pub type News = answered(Answered) | deleted(Deleted) | shipped(Shipped) | written_off(WrittenOff)

data Notice { user_id: Text, company_id: Text, news: News }

Notice is Json { is_saved = true }

data CustomerMails {}

CustomerMails is jobs.Queue {
  name = "customer_mails"
  Value = Notice
}

// Call this in the change that it tells of, so that a crash can't save one without the other.
pub fn queue(db: State, edit tx: Tx, company_id: Str, news: News) {
  for user_id in access.linked_to(db, company_id) {
    CustomerMails {}.add(edit tx, company_id, Notice { user_id, company_id, news: copy news })
  }
}

// Runs until the server stops. `account_mail.send_links` logs what's wrong with the settings.
//
// Unlike an offer's mail, these are never given up. Each may be how a customer learns of something
// that was done in their name or to their order, and a deletion leaves no other record.
pub fn send_queued() {
  (mailer, site_url) = mail_settings.read() catch _ { return }
  CustomerMails {}.run_calls(
    database,
    :one_peer,
    job => send(mailer, site_url, job),
    options: jobs.Options { give_up: :not_ever },
  )
}

// If this fails, it's called again later. So it looks each time at whether they may still be told.
fn send(mailer: Mailer, site_url: Href, job: jobs.Job<Notice>) {
  claim before Mailer.send(_, to, _, _, _) {
    last access.answers_for(_, checked) returned employer
      and employer == job.value.company_id
      and to == checked.name
  }

  Notice { user_id, company_id, news } = job.value
  member = database.members().get(user_id) else return
  if access.answers_for(database.state(), member) != company_id { return }

  (subject, text) = in_words(news, site_url)
  mailer.send(member.name, subject, text, job.idempotency_key)
}

// Returns the subject and the text.
fn in_words(news: News, site_url: Href) -> (Text, Text) {
  match news {
    :answered(Answered { number, offer, is_accepted, name, address }) => {
      verb = if is_accepted { "accepted" } else { "disputed" }
      link: Href = "{site_url}/orders/{number}"

      // The address comes first, since a manager may have chosen the name to look like another's.
      (
        "Offer {offer} on order {number} was {verb}",
        "{address} ({name}) {verb} offer {offer} on order {number}. You can see the order here:\n\n{link}\n",
      )
    }
    :deleted(Deleted { number, manager, reason }) => (
      "Order {number} was deleted",
      "{manager} deleted order {number}, and gave this reason:\n\n{reason}\n",
    )
    :shipped(Shipped { number, shipment, rolls }) => {
      lines = rolls.map(roll => "Roll {roll.label}: {roll.meters} m\n").join("")
      link: Href = "{site_url}/orders/{number}/shipments/{shipment}"
      (
        "Shipment {shipment} of order {number} is on its way",
        "We've redyed and shipped {total_meters(rolls)} m of order {number}.\n\n{lines}\nThe delivery note is here:\n\n{link}\n",
      )
    }
    :written_off(WrittenOff { number, label, meters, reason }) => {
      link: Href = "{site_url}/orders/{number}"
      (
        "A roll of order {number} was written off",
        "We've written off roll {label} ({meters} m) of order {number}, for this reason:\n\n{reason}\n\nYou can see the order here:\n\n{link}\n",
      )
    }
  }
}
