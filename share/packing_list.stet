// A packing list has a line for each roll, with its label and then its length in meters. Two
// columns can be pasted straight from a spreadsheet. The page reads one as it's typed, and the
// server again when it's saved.
import unicode
import ./rolls { Label, Length, Meters, Roll, labels_differ }
import ./same_roll

pub const max_rolls = 300

pub data Mistake { message: Text }

pub fn read(text: Str) -> List<Roll> {
  claim if succeeds {
    1 <= result.size <= max_rolls and result.all(roll => roll.shade is none)
  }

  claim if succeeds { labels_differ(result) }

  var found = List<Roll>(), labels = Set<Text>()
  for index, line in text.lines() {
    invariant labels_differ(found)
    invariant every roll in found { labels.has(same_roll.key_of(roll.label)) }

    if unicode.trim(line).is_empty() { continue }
    roll = read_line(line) catch Mistake(mistake) {
      fail Mistake { message: "Line {index + 1}: {mistake.message}" }
    }

    label = same_roll.key_of(roll.label)
    if labels.has(label) {
      fail Mistake { message: "Line {index + 1}: roll {roll.label} is listed twice." }
    }

    if found.size >= max_rolls {
      fail Mistake { message: "An order can have up to {max_rolls} rolls." }
    }

    labels.add(label)
    found.push(roll)
  }

  if found.is_empty() { fail Mistake { message: "List at least one roll." } }
  found
}

fn read_line(line: Str) -> Roll {
  (label_text, length_text) = columns_of(line)
  if label_text.is_empty() {
    fail Mistake { message: "give a label and then a length, as in “A1 52.5”." }
  }

  label = Label.of(label_text) else fail Mistake { message: "keep the label to 20 characters." }
  meters = read_length(length_text) else fail Mistake {
    message: "give a length from 0.1 to 9999 meters, with at most one decimal.",
  }

  Roll { label, meters }
}

// A pasted line has a tab between its cells, and a space inside one divides nothing. In a typed
// line, the length is the last word.
fn columns_of(line: Str) -> (Text, Text) {
  cells = line.split('\t').list().map(cell => Text(unicode.trim(cell)))
  words = cells[0].words().list()
  if cells.size == 1 {
    length = words.last() else return ("", "")
    return (words[..words.size - 1].join(" "), length)
  }

  // There's no telling a third column, such as a width, from the length.
  if cells[2..].any(cell => not cell.is_empty()) {
    fail Mistake { message: "paste only two columns, the labels and the lengths." }
  }

  (words.join(" "), cells[1])
}

// A comma may stand for the point. "1,200" could mean 1200 or 1.2, so it's refused, as is "1.200".
pub fn read_length(word: Str) -> Length? {
  number = word.replace(",", ".")
  if not number.bytes.all(c => c is '0'..='9' | '.') { return none }
  if number.cut('.').1 is some(decimals) and decimals.size > 2 { return none }
  Length.of(try Meters.read(number))
}

pub fn write(listed: [Roll]) -> Text { listed.map(roll => "{roll.label} {roll.meters}").join("\n") }
