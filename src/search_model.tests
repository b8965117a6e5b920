// Compares the search with a plain model, on texts that are written in a generated order.
import server/scenarios
import ./desk { open_desk }
import ./main { play }
import ./search { Kind }
import ./answers
import ./complaints
import ./offers

with scenarios

// `plain` is how the model compares it. Some are part of others.
table Word | written: Str | plain: Str {
  jet      | "Jet"        | "jet"
  jetty    | "JETTY"      | "jetty"
  stenter  | "sténter"    | "stenter"
  ten      | "TÈN"        | "ten"
  hem      | "hem"        | "hem"
}

type Act = complain | note | offer | dispute | withdraw
data Step { is_birch: Bool, act: Act, words: (Word, Word) }
type Steps = List<Step> where it.size <= 12
data Entry { number: Text, kind: Kind, text: Text, words: List<Word> }

fn Entry.has(self, word: Word) -> Bool { @words.any(it => it.plain.contains(word.plain)) }

// What's found of one order, from the entries in the order that they were written.
fn expected(entries: [Entry], number: Str, is_staff: Bool, words: [Word]) -> Text? {
  readable = entries.filter(it => it.number == number and (is_staff or it.kind is not :note))
  newest = try readable.last_where(entry => words.any(word => entry.has(word)))
  found = Word.all.filter(word => words.has(word) and readable.any(entry => entry.has(word)))
  "{number} {found.map(it => it.plain).sorted().join(" ")} {newest.kind.name} {newest.text}"
}

test "the search finds what a plain model does" (steps: Steps, pair: (Word, Word)) {
  set_time_limit(2m)
  play(() => {
    desk = open_desk()
    desk.enter("N-2", desk.birch)
    for number in ["N-1", "N-2"] { desk.measure_all(number) }
    var entries = List<Entry>()
    for at, Step { is_birch, act, words } in steps {
      (number, buyer) = if is_birch { ("N-2", desk.bo) } else { ("N-1", desk.ann) }
      (text, seen) = ("{words.0.written} {at}\n{words.1.written}", desk.seen(number))

      // A step that's refused writes nothing.
      kind: Kind = match act {
        :complain => {
          buyer.send(Server.complaints.add(seen.value.id, text))
          :complaint
        }
        :note => {
          desk.add_note(number, text)
          :note
        }
        :offer => {
          desk.mia.send(Server.offers.make(seen, text))
          :offer
        }
        :dispute => {
          buyer.send(Server.answers.dispute(seen, text))
          :dispute
        }
        :withdraw => {
          desk.mia.send(Server.offers.withdraw(seen))
          continue
        }
      } catch refusal {
        expect refusal.kind is :invalid
        continue
      }

      entries.push(Entry { number, kind, text, words: [words.0, words.1] })
    }

    for words in Word.all.map(word => List.filled(1, word)) + [[pair.0, pair.1]] {
      search = words.map(it => Text(it.written))
      for (person, is_staff, numbers) in [(desk.tom, true, "N-1 N-2"), (desk.ann, false, "N-1")] {
        found = person.send(Server.search.in_texts(search)).orders.map(hit => {
          "{hit.number} {hit.words.sorted().join(" ")} {hit.kind.name} {hit.excerpt.text}"
        })

        expect found
          == numbers.words().list().filter_map(it => expected(entries, it, is_staff, words))
      }
    }
  })
}
