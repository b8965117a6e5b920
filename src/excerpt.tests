import extra/data_table { Query }

fn cut(word: Str, text: Str) -> Text {
  Excerpt { text: kept, is_start_cut, is_end_cut } = around(word, text)
  "{if is_start_cut { "<" } else { "" }}{kept}{if is_end_cut { ">" } else { "" }}"
}

test "a text of up to 60 characters is kept whole, wherever the word is" {
  at = each(0..=57)
  text = "{"é".repeat(at)}Jet{"e\u{301}".repeat(57 - at)}"
  expect cut("jet", text) == text
  expect cut("jet", "{text}s") != "{text}s"
}

test "a long text is cut between words, around the one that was found" {
  filler = "dark and light ".repeat(60)
  expect cut("selv", "Selvedge {filler}")
    == "Selvedge dark and light dark and light dark and light dark>"
  expect cut("selv", "{filler}Sélvedge")
    == "<light dark and light dark and light dark and light Sélvedge"
  expect cut("selv", "{filler}selvedge {filler}selvedge")
    == "<and light dark and light selvedge dark and light dark>"
}

test "a text with no spaces is cut between characters" {
  expect cut("色差", "{"布".repeat(99)}色差{"👍🏽".repeat(99)}")
    == "<{"布".repeat(29)}色差{"👍🏽".repeat(29)}>"
}

test "a word that's longer than a line is kept whole" {
  word = "x".repeat(70)
  expect cut(word, "see {word} here") == "<{word}>"
}

// Folding changes the size of most of these, or drops them.
const pieces: [Str] = [
  "a",
  "S",
  " ",
  "\n",
  "É",
  "e\u{301}",
  "\u{301}",
  "\u{306}",
  "и",
  "ß",
  "İ",
  "Æ",
  "ﬁ",
  "й",
  "и\u{306}",
  "Σ",
  "ς",
  "👍🏽",
  "\u{2003}",
  "\u{ad}",
  "\u{200d}",
  "कि",
  "بَ",
]

type Piece = Int where 0 <= it < pieces.size

fn spell(chosen: [Piece]) -> Text { chosen.map(piece => Text(pieces[piece])).join("") }

test "whatever a search finds in a text is in its excerpt" (written: List<Piece>, times: u8) {
  text = spell(written).repeat(Int(times) % 9 + 1)
  letters = text_search.fold(text).chars.list()
  for from in 0..min(letters.size, 40) {
    word = letters[from..min(letters.size, from + 1 + from % 3)].map(it => "{it}").join("")
    if text_search.fold(word) != word { continue }  // A search's words are folded.
    kept = around(word, text).text
    expect text.contains(kept) and text_search.contains(kept, word)
    expect grapheme_count(kept) <= 60
  }
}

// The search finds a word by folding the text, and `around` panics if it can't then place it.
test "a word that's typed in any form can be placed in any text that has it" (
  written: List<Piece>,
  typed: [Piece; 3],
) {
  search = spell(typed)
  for text in [spell(written), "{spell(written)}{search}{spell(written)}"] {
    for word in Query { search }.search_words() {
      if text_search.fold(text).contains(word) {
        expect text_search.contains(around(word, text).text, word)
      }
    }
  }
}
