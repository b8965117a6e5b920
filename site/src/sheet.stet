// What the two sheets of measurements share.
import browser { document }
import notices

// Starts the form with the id "sheet" afresh, once all that was typed in it has been saved.
pub fn finish() {
  // After a lost reply and a reload, Stet would go on doubting the save for ten seconds.
  for notice in copy notices.all {
    if notice.kind is :unsaved_work and notice.quote.is_empty() { notice.choose(:dismiss) }
  }

  await document.element("form#sheet").reset()
}
