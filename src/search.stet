// Looks for a search's words in what has been written on the orders. The page's table looks in the
// columns, and shows the orders that have every word in one place or the other.
import text_search
import server/backend { User }
import ./access
import ./excerpt { Excerpt }
import ./order { Event }
import ./state { Note, State }

pub table Kind | label: Str {
  complaint    | "Complaint"
  note         | "Note"
  offer        | "Offer"
  dispute      | "Dispute"
  write_off    | "Write-off"
}

data Writing { kind: Kind, text: Text, at: Moment }

spec fn Writing.has(self, word: Str) -> Bool { text_search.fold(@text).contains(word) }

// An order whose texts have some of the words. The excerpt is from the newest that has one.
pub data Hit { key number: Text, words: List<Text>, kind: Kind, excerpt: Excerpt }

// `search` tells the page whether these are for what's in its box yet.
pub data Hits { search: List<Text>, orders: List<Hit> }

// The page splits the search into words, as its table does.
export query in_texts(user: User, db: State, search: List<Text>) -> Hits {
  words = Set.of(search.map(word => text_search.fold(word))).keys().filter(it => not it.is_empty())
  if words.is_empty() { return Hits { search, orders: [] } }

  // All the reading is done in a `map`, which the proofs about secrets can follow.
  asker = access.viewer(db, user)
  readable = access.visible_orders(db, asker).map(found => {
    (found.number, writings(found.order.history, access.visible_notes(db, asker, found.number)))
  })

  Hits { search, orders: readable.filter_map(((number, texts)) => look_for(words, number, texts)) }
}

// An order's texts, newest first. The history still has those of an offer that has gone.
fn writings(history: [Event], newest_notes_first: [(Text, Note)]) -> List<Writing> {
  claim every writing: Writing {
    result.has(writing)
      == ((any line in history { writing_in(line) == writing }) or any entry in newest_notes_first {
        writing == Writing { kind: :note, text: entry.1.text, at: entry.1.stamp.at }
      })
  }

  claim every later in 1..result.size { result[later - 1].at >= result[later].at }

  var all = newest_notes_first.map(((_, note)) => Writing {
    kind: :note,
    text: note.text,
    at: note.stamp.at,
  })

  for line in reverse history {
    if writing_in(line) is some(writing) { all.push(writing) }
  }

  all.sort_with((a, b) => a.at > b.at)
  all
}

// A new kind of line has to be put on one side or the other.
fn writing_in(line: Event) -> Writing? {
  at = line.stamp.at
  match line.what {
    :complained(text) => Writing { kind: :complaint, text, at }
    :offered(offer) => Writing { kind: :offer, text: offer.message, at }
    :disputed(_, text) => Writing { kind: :dispute, text, at }
    :wrote_off(_, _, text) => Writing { kind: :write_off, text, at }
    :entered | :measured(_) | :withdrew(_) | :canceled(_) | :accepted(_) => none
    :changed_fabric | :changed_limits(_, _) | :changed_rolls(_, _) | :respelled_rolls(_) => none
    :corrected_rolls(_, _, _) | :checked_in(_) | :undid_check_in(_) => none
    :measured_redyed(_) | :shipped(_, _) => none
  }
}

fn look_for(words: [Text], number: Str, newest_first: [Writing]) -> Hit? {
  // It lists just the words that are in a text. A word that it added could get an order found.
  claim every word: Text {
    (result is some(hit) and hit.words.has(word))
      == (words.has(word) and any writing in newest_first { writing.has(word) })
  }

  // It names the kind of the first text that has any of them.
  claim if result is some(hit) {
    hit.number == number and any at in 0..newest_first.size {
      newest_first[at].kind == hit.kind
        and (any word in words { newest_first[at].has(word) })
        and every newer in 0..at {
          every word in words { not newest_first[newer].has(word) }
        }
    }
  }

  folded = newest_first.map(writing => text_search.fold(writing.text))
  found = words.filter(word => folded.any(text => text.contains(word)))
  newest = try folded.find_where(text => found.any(word => text.contains(word)))

  // The longest word says more than "the" or "4" would.
  longest = try found.filter(word => folded[newest].contains(word)).max_by(word => word.size)
  Writing { kind, text, .. } = newest_first[newest]
  Hit { number, words: found, kind, excerpt: excerpt.around(longest, text) }
}
