// The search box in Orders.
import test_tabs { BrowserTab, becomes_true, css }
import server/scenarios
import ./main { play }
import ./complaints
import ./order_entry
import ./search
import ./search_desk { desk_with_texts }

with scenarios, test_tabs

// Each row's number, with any text that it shows.
fn rows(tab: BrowserTab) -> List<Text> { tab.texts(css(".row-link, .found-text")) }

fn found(tab: BrowserTab, typed: Str) -> List<Text> {
  tab.type("Search", typed)
  rows(tab)
}

const sleeves = "Complaint: Sleeves look streaky under daylight"
const pressure = "Note: Jet 4 lost pressure"
const tail = "Note: Jet 4 again, streaky at the tail"
const no_results = "Try other words, or fewer filters."

test "a row shows the text that was found, and Back returns to the same rows" {
  play(() => {
    tab = desk_with_texts().tom.open_tab("/")
    expect found(tab, "STREAK") == ["S-3", tail, "S-1", sleeves]
    tab.click("S-3")
    tab.back()
    expect rows(tab) == ["S-3", tail, "S-1", sleeves] and tab.value("Search") == "STREAK"
    tab.reload()
    expect rows(tab) == ["S-3", tail, "S-1", sleeves]
  })
}

test "an order needs every word, each in any of its texts or columns" {
  play(() => {
    tab = desk_with_texts().tom.open_tab("/")
    expect found(tab, "jet") == ["S-3", tail, "S-2", pressure]
    expect found(tab, "pressure jet") == ["S-2", pressure]
    expect found(tab, "jet birch") == ["S-3", tail]
    expect found(tab, "jet collars").is_empty()
    expect found(tab, "pockets jet") == ["S-3", tail]
    expect found(tab, "coming pockets 306.0") == ["S-3", "Complaint: Pockets are darker"]

    // A hit's kind, its other fields and its number of words weren't written on the order.
    for typed in ["jet note", "torn write", "jet false", "jet lost pressure pres los 5"] {
      expect found(tab, typed).is_empty()
    }

    tab.click("Filter by Customer")
    tab.click(css("label", showing: "Alder Shirts"))
    tab.press("escape")
    expect found(tab, "jet") == ["S-2", pressure]
  })
}

test "the day that an order was updated doesn't get it found" {
  play(() => {
    desk = desk_with_texts()
    tab = desk.tom.open_tab("/")
    for typed in ["jet 7", "jet mar", "2027", "now"] { expect found(tab, typed).is_empty() }
    expect found(tab, "jet 2") == ["S-2", pressure]
    for typed in ["jet 4", "jet 306"] { expect found(tab, typed) == ["S-3", tail, "S-2", pressure] }
    expect found(desk.ann.open_tab("/"), "2027").is_empty()

    desk.add_note("S-1", "Jet 7 in March 2027")
    for typed in ["jet 7", "jet mar", "2027"] {
      expect found(tab, typed) == ["S-1", "Note: Jet 7 in March 2027"]
    }

    expect found(tab, "") == ["S-3", "S-1", "S-2"]
    expect tab.texts(css("td time")) == ["now", "now", "now"]
    tab.click("Updated")
    expect rows(tab) == ["S-2", "S-1", "S-3"]
  })
}

// Single letters and digits give away whatever else is searched, however it's written.
test "a word finds just the orders that show it outside Updated, or have it in a text" {
  set_time_limit(2m)
  is_staff = each(true, false)
  play(() => {
    desk = desk_with_texts()
    person = if is_staff { desk.tom } else { desk.ann }
    tab = person.open_tab("/")
    numbers = rows(tab)
    shown = List.filled_by(numbers.size, row => {
      // The unit after a length isn't searched.
      tab.texts(css("tbody tr:nth-child({row + 1}) td:not(:has(time))"))
        .map(cell => (cell.strip_suffix(" m") else cell).lower_ascii())
        .join(" ")
    })

    for letter in "abcdefghijklmnopqrstuvwxyz0123456789#:/".chars {
      word = "{letter}"
      in_texts = person.send(Server.search.in_texts([word])).orders.map(hit => hit.number)
      var expected = List<Text>()
      for row, number in numbers {
        if shown[row].contains(word) or in_texts.has(number) { expected.push(number) }
      }

      tab.type("Search", word)
      expect (word, tab.texts(css(".row-link"))) == (word, expected)
    }
  })
}

test "a withdrawn offer, its dispute and a write-off are found" {
  play(() => {
    tab = desk_with_texts().mia.open_tab("/")
    expect found(tab, "friday") == ["S-1", "Offer: We will collect on Friday"]
    expect found(tab, "collars") == ["S-1", "Dispute: The collars differ too"]
    expect found(tab, "sténter") == ["S-3", "Write-off: Torn on the stenter"]
  })
}

test "a customer finds their own orders, and never by a note" {
  play(() => {
    desk = desk_with_texts()
    desk.add_note("S-1", "Sleeves were cut from the tail")
    tab = desk.ann.open_tab("/")
    expect found(tab, "sleeves daylight") == ["S-1", sleeves]
    for typed in ["jet", "sleeves tail", "pockets"] { expect found(tab, typed).is_empty() }
    for secret in ["lost pressure", "were cut", "are darker"] {
      expect not tab.received_text().contains(secret)
    }
  })
}

test "a row shows no text if the words are only in its columns, or there are none" {
  play(() => {
    tab = desk_with_texts().tom.open_tab("/")
    for typed in ["navy", ""] {
      expect found(tab, "jet").size == 4
      expect found(tab, typed) == ["S-3", "S-1", "S-2"]
    }
  })
}

test "the search follows a new note, and forgets a deleted order's" {
  play(() => {
    desk = desk_with_texts()
    tab = desk.tom.open_tab("/?search=jet")
    desk.add_note("S-1", "Jet 2 this time")
    expect becomes_true(1s, () => {
      rows(tab) == ["S-3", tail, "S-1", "Note: Jet 2 this time", "S-2", pressure]
    })

    desk.mia.send(Server.order_entry.delete(desk.seen("S-2")))
    desk.enter("S-2", desk.alder)
    expect found(tab, "pressure").is_empty() and found(tab, "s-2") == ["S-2"]
  })
}

test "a long text is cut around the word, and fits a phone" {
  play(() => {
    desk = desk_with_texts()
    complaint = "{"A dull hem. ".repeat(166)}selvedge"
    expect complaint.size == 2_000
    desk.tom.send(Server.complaints.add(desk.id("S-2"), complaint))
    desk.add_note("S-3", "W".repeat(2_000))
    tab = desk.tom.open_tab("/")
    expect found(tab, "selvedge")
      == ["S-2", "Complaint: …A dull hem. A dull hem. A dull hem. A dull hem. selvedge"]
    expect found(tab, "selvedge …").is_empty()
    tab.resize(390, 800)
    for typed in ["ww", "selvedge"] {
      tab.type("Search", typed)
      box = tab.bounding_box(css(".found-text"))
      expect box.x + box.width <= 390.0 and not tab.overflows_horizontally(css("html"))
    }

    expect tab.bounding_box(css(".found-text")).height < 60.0
  })
}

test "until the server answers, no row lacks a word, and the list doesn't say that none has them" {
  play(() => {
    tab = desk_with_texts().tom.open_tab("/?search=je")
    _ = tab.bounding_box(css("table"))  // so that it runs in Chromium, with the style sheet
    tab.set_network(:offline)
    expect found(tab, "jet") == ["S-3", tail, "S-2", pressure]
    expect found(tab, "navy") == ["S-3", "S-1", "S-2"]
    expect found(tab, "jet pockets").is_empty() and not tab.is_visible(no_results)
    tab.set_network(:ok)
    expect becomes_true(10s, () => rows(tab) == ["S-3", tail])
    expect found(tab, "jet collars").is_empty() and tab.is_visible(no_results)
  })
}

test "what's found is sorted and paged, and Back returns to the same page" {
  play(() => {
    desk = desk_with_texts()
    for n in 10..35 {
      desk.enter("T-{n}", desk.alder)
      desk.add_note("T-{n}", "Jet {n}")
    }

    tab = desk.tom.open_tab("/?search=jet")
    tab.click("Order")
    expect rows(tab)[..6] == ["S-2", pressure, "S-3", tail, "T-10", "Note: Jet 10"]
    tab.click("Next page")
    tab.click("T-34")
    tab.back()
    expect rows(tab) == ["T-33", "Note: Jet 33", "T-34", "Note: Jet 34"]
    expect found(tab, "jet lost") == ["S-2", pressure]
  })
}
