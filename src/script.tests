fn mistake_in(line: Str) -> Text {
  _ = parse_line(line) catch mistake { return mistake.message }
  "no mistake"
}

test "blank lines and comments are skipped" {
  expect parse_line(each("", "  ", "# Ada's story")) is none
  expect parse_line("settle  # for now") == :settle
}

test "a shortlist has sources and a text for each entry" {
  first = Wording { mentions: [Mention { record: "cv" }], text: "Very keen" }
  second = Wording {
    mentions: [Mention { record: "draft", position: 1 }, Mention { record: "call" }],
    text: "Solid",
  }

  expect parse_line(`shortlist ana final cv "Very keen" draft#2,call Solid`)
    == :on("ana", :write("final", :shortlist([first, second])))
}

test "faults come in any order, and those left out are off" {
  expect parse_line("faults") == :faults(Faults {})
  expect parse_line("faults crash 100 delay 7") == :faults(Faults { delay: 7, crash: 100 })
  expect parse_line("faults replay 2 loss 1") == :faults(Faults { loss: 1, replay: 2 })
}

test "a mistake says what was expected" {
  expect mistake_in("erase ada") == "there's no command named 'erase'"
  expect mistake_in("forget ada") == "expected: forget DEVICE CANDIDATE"
  expect mistake_in(each("reapply ana cv2", "reapply ana cv2 cv Hello"))
    == "expected: reapply DEVICE RECORD LETTER"
  expect mistake_in("settle down") == "expected: settle"
  expect mistake_in("devices") == "expected: devices DEVICE..."
  expect mistake_in(each("shortlist ana final", "shortlist ana final cv Keen call"))
    == "expected: shortlist DEVICE RECORD SOURCES TEXT [SOURCES TEXT]..."
  expect mistake_in(`note ana n cv "Keen`) == "a quote is left open, or an escape is wrong"
  expect mistake_in("note ana a,b cv Keen")
    == "'a,b' can't be a name, which is one word with no , or #"
  expect mistake_in("note ana n cv, Keen") == "'' can't be a name, which is one word with no , or #"
  expect mistake_in("note ana n final#0 Keen")
    == "'final#0' needs an entry's number after the #, counting from 1"
  expect mistake_in("faults fire 1") == "there's no fault named 'fire'"
  expect mistake_in("faults loss 101") == "'101' isn't a percentage from 0 to 100"
  expect mistake_in("run -1") == "'-1' isn't a number of ticks"
  expect mistake_in("run 99999999999999999999") == "'99999999999999999999' isn't a number of ticks"
}

test "no line makes the parser panic" (verb: Verb, words: List<Text>) {
  _ = mistake_in("{verb.name} {words.join(" ")}")
}
