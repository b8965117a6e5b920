// Cuts a long text down to about a line, around a word.
import text_search
import unicode { first_graphemes, grapheme_count, grapheme_start }

// In characters as a reader counts them, so that no letter loses its accent.
const line_length = 60

// The marks for a cut aren't part of `text`, so that a search can't find them.
pub data Excerpt { text: Text, is_start_cut: Bool, is_end_cut: Bool }

// The text has to have the word, whose first use is kept whole.
pub fn around(word: Str, text: Str) -> Excerpt {
  span = text_search.find_all(text, word).first() else panic("the word isn't in the text")
  (before, found, after) = (text[..span.start], text[span.start..span.end], text[span.end..])

  // Each side gets half of the room, and any that the other has no use for.
  room = max(0, line_length - grapheme_count(found))
  var lead = last_graphemes(before, room - grapheme_count(first_graphemes(after, room / 2)))
  var rest = first_graphemes(after, room - grapheme_count(lead))
  (is_start_cut, is_end_cut) = (lead.size < before.size, rest.size < after.size)

  // It's cut between words, if there's a space to cut at.
  if is_start_cut and lead.find(' ') is some(space) { lead = lead[space + 1..] }
  if is_end_cut and rest.find_last(' ') is some(space) { rest = rest[..space] }
  Excerpt { text: "{lead}{found}{rest}", is_start_cut, is_end_cut }
}

fn last_graphemes(text: Str, count: Int) -> Str {
  var start = text.size
  for _ in 0..count {
    if start == 0 { break }
    start = grapheme_start(text, start - 1)
  }

  text[start..]
}
