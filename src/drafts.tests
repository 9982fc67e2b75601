const ada = CandidateId(1)
const bob = CandidateId(2)

fn write(edit store: Shelf, draft: Draft) -> Citation {
  id = RecordId { author: 0, serial: store.records.size }
  store.add(compose(store, id, draft, Set()), Set())
  Citation { record: id }
}

fn about(citations: [Citation], text: Str = "words") -> Writing {
  Writing { citations: copy citations, text }
}

fn first_passage(store: Shelf, citation: Citation) -> Passage {
  store.records[citation.record].passages[0]
}

test "a reply quotes its source, and a note on it is still derived from the candidate" {
  var store = Shelf()
  letter = write(edit store, :letter(ada, "I'd like the job"))
  reply = write(edit store, :reply(about([letter], "Come on Monday")))
  second_reply = write(edit store, :reply(about([reply], "Or Tuesday")))
  note = write(edit store, :note(about([second_reply], "Keen")))

  expect first_passage(store, reply).text
    == Body { quotations: ["I'd like the job"], own_words: "Come on Monday" }
  expect first_passage(store, second_reply).text
    == Body { quotations: ["Come on Monday"], own_words: "Or Tuesday" }
  expect first_passage(store, note) == Passage {
    sources: [Source { record: second_reply.record, position: 0 }],
    candidates: [ada],
    text: Body { own_words: "Keen" },
  }
}

test "a note on a whole shortlist is derived from the entries that can be read" {
  var store = Shelf()
  letters = [write(edit store, :letter(ada, "A")), write(edit store, :letter(bob, "B"))]
  list = write(edit store, :shortlist([about([letters[0]]), about([letters[1]])]))
  on_both = write(edit store, :note(about([list])))
  on_second = write(edit store, :note(about([Citation { ..list, position: 1 }])))
  expect first_passage(store, on_both).candidates == [ada, bob]
  expect first_passage(store, on_second).candidates == [bob]

  store.scrub(Set.of([ada]))
  on_the_rest = write(edit store, :note(about([list])))
  expect first_passage(store, on_the_rest) == first_passage(store, on_second)

  store.scrub(Set.of([bob]))
  on_nothing = write(edit store, :note(about([list])))
  expect first_passage(store, on_nothing).text is none
}

test "what's written from an erased source has no text, even before the marker arrives" {
  var store = Shelf()
  erased = write(edit store, :letter(ada, "A"))
  kept = write(edit store, :letter(bob, "B"))
  store.scrub(Set.of([ada]))
  reply = write(edit store, :reply(about([kept, erased])))
  expect first_passage(store, reply).text is none
}

test "a draft is refused without its sources, or if an entry draws on two candidates" {
  var store = Shelf()
  letters = [write(edit store, :letter(ada, "A")), write(edit store, :letter(bob, "B"))]
  comparison = write(edit store, :note(about(letters)))
  elsewhere = Citation { record: RecordId { author: 1, serial: 0 } }
  past_the_end = Citation { ..comparison, position: 1 }

  expect write(edit store, :note(about([]))) fails :no_sources
  expect write(edit store, :shortlist([])) fails :no_sources
  expect write(edit store, :note(about([each(elsewhere, past_the_end)]))) fails :missing_source(_)
  expect write(edit store, :shortlist([
    about([letters[1]]),
    about([comparison]),
  ])) fails :mixed_entry(1)
}
