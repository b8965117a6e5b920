// Looks for a search's words in what has been written on the orders. The page's table looks in the
// columns, and shows the orders that have every word in one place or the other.
import text_search
import extra/data_table { Query }
import server/backend { User }
import ./access
import ./excerpt { Excerpt }
import ./order { Event }
import ./state { Note, State }

pub table Kind | label: Str {
  complaint    | "Complaint"
  note         | "Note"
  offer        | "Offer"
  dispute      | "Dispute"
  write_off    | "Write-off"
}

data Writing { kind: Kind, text: Text, at: Moment }

// An order whose texts have some of the words. The excerpt is from the newest that has one.
pub data Hit { key number: Text, words: List<Text>, kind: Kind, excerpt: Excerpt }

// `search` tells the page whether these are for what's in its box yet.
pub data Hits { search: Text, orders: List<Hit> }

export query in_texts(user: User, db: State, search: Text) -> Hits {
  // They're split and folded as the table does it.
  words = Set.of(Query { search }.search_words()).keys()
  if words.is_empty() { return Hits { search, orders: [] } }

  asker = access.viewer(db, user)
  orders = access.visible_numbers(db, asker).filter_map(number => {
    history = access.find_order(db, asker, number).order.history
    look_for(words, number, writings(history, access.visible_notes(db, asker, number)))
  })

  Hits { search, orders }
}

// An order's texts, newest first. The history still has those of an offer that has gone.
fn writings(history: [Event], newest_notes_first: [(Text, Note)]) -> List<Writing> {
  var all = newest_notes_first.map(((_, note)) => Writing {
    kind: :note,
    text: note.text,
    at: note.stamp.at,
  })

  for line in reverse history {
    if writing_in(line) is some(writing) { all.push(writing) }
  }

  all.sort_with((a, b) => a.at > b.at)
  all
}

// A new kind of line has to be put on one side or the other.
fn writing_in(line: Event) -> Writing? {
  at = line.stamp.at
  match line.what {
    :complained(text) => Writing { kind: :complaint, text, at }
    :offered(offer) => Writing { kind: :offer, text: offer.message, at }
    :disputed(_, text) => Writing { kind: :dispute, text, at }
    :wrote_off(_, _, text) => Writing { kind: :write_off, text, at }
    :entered | :measured(_) | :withdrew(_) | :canceled(_) | :accepted(_) => none
    :changed_fabric | :changed_limits(_, _) | :changed_rolls(_, _) => none
    :corrected_rolls(_, _, _) | :checked_in(_) | :undid_check_in(_) => none
    :measured_redyed(_) | :shipped(_, _) => none
  }
}

fn look_for(words: [Text], number: Str, newest_first: [Writing]) -> Hit? {
  folded = newest_first.map(writing => text_search.fold(writing.text))
  found = words.filter(word => folded.any(text => text.contains(word)))
  newest = try folded.find_where(text => found.any(word => text.contains(word)))

  // The longest word says more than "the" or "4" would.
  longest = try found.filter(word => folded[newest].contains(word)).max_by(word => word.size)
  Writing { kind, text, .. } = newest_first[newest]
  Hit { number, words: found, kind, excerpt: excerpt.around(longest, text) }
}
