fn mistake_in(text: Str) -> Text {
  _ = read(text) catch Mistake(mistake) { return mistake.message }
  ""
}

test "it reads what's typed, and what's pasted from a spreadsheet" {
  text = "A1 52.5\r\n\n  Lot 7 B\t48,5 \nC\t60.00\n"
  expect write(read(text)) == "A1 52.5\nLot 7 B 48.5\nC 60.0"
}

test "empty cells after the length are ignored, and so is an empty row" {
  expect write(read("A1\t50\t\n\t\t\nA2\t60\t\t")) == "A1 50.0\nA2 60.0"
}

test "a length that's out of range or could be misread is refused" {
  length = each("0", "-5", "10000", "1,200", "1.200", "52.55", "50m", "1e3")
  expect mistake_in("A1 50\n\nA2 {length}").starts_with("Line 3: give a length from")
}

test "a pasted row's length is its whole second cell, and never a part of its label" {
  row = each("A1\t1 200", "Roll 7\t", "A1\t52, 5")
  expect mistake_in("A0\t50\n{row}").starts_with("Line 2: give a length from")
}

test "each other mistake is explained" {
  expect mistake_in(" \n") == "List at least one roll."
  expect mistake_in("52.5") == "Line 1: give a label and then a length, as in “A1 52.5”."
  expect mistake_in("A1\t50\t140") == "Line 1: paste only two columns, the labels and the lengths."
  expect mistake_in("A1 50\na1 60") == "Line 2: roll a1 is listed twice."
  expect mistake_in("A 1 50\nA\u{a0}1 60") == "Line 2: roll A\u{a0}1 is listed twice."
  expect mistake_in("{"x".repeat(21)} 50") == "Line 1: keep the label to 20 characters."
}

test "an order has up to 300 rolls" {
  lines = List.filled_by(301, i => "R{i} 50")
  expect read(lines[..300].join("\n")).size == 300
  expect mistake_in(lines.join("\n")) == "An order can have up to 300 rolls."
}

test "whatever it reads, it can write and read again" (lines: List<(Text, Length)>) {
  text = lines.map(((label, meters)) => "{label} {meters}").join("\n")
  listed = read(text) catch _ { return }
  expect read(write(listed)) == listed
}

// What a spreadsheet's cell may hold. Random text would rarely look like a label or a length.
table Piece | text: Str {
  word      | "Roll"
  digit     | "7"
  hundreds  | "200"
  decimal   | "52,5"
  space     | " "
  no_break  | "\u{a0}"
}

fn cell_of(pieces: [Piece?]) -> Text { pieces.filter_map(piece => piece?.text).join("") }

test "a pasted row is read cell by cell, or refused" (left: [Piece?; 3], right: [Piece?; 3]) {
  (label, length) = (cell_of(left), cell_of(right))
  listed = read("{label}\t{length}") catch _ { return }
  expect listed.size == 1 and unicode.words(listed[0].label) == unicode.words(label)
  expect Meters.read(unicode.trim(length).replace(",", ".")) == some(listed[0].meters)
  expect read(write(listed)) == listed
}
