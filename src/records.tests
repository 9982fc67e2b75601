const ada = CandidateId(1)
const bob = CandidateId(2)
const cyd = CandidateId(3)

fn record_about(kind: Kind, passages: [List<CandidateId>]) -> Record {
  text = Body { own_words: "words" }
  Record {
    id: RecordId { author: 0, serial: 0 },
    kind,
    passages: passages.map(candidates => Passage { sources: [], candidates, text }),
  }
}

test "scrubbing a shortlist leaves the other entries where they were" {
  shortlist = record_about(:shortlist, [[bob], [ada], [cyd]])
  scrubbed = shortlist.scrubbed(Set.of([ada]))
  expect scrubbed.passages.size == 3
  expect scrubbed.passages[0] == shortlist.passages[0]
  expect scrubbed.passages[1] == Passage { sources: [], candidates: [ada], text: none }
  expect scrubbed.passages[2] == shortlist.passages[2]
}

test "a note that compares two candidates goes with either, and not with a third" {
  note = record_about(:note, [[ada, bob]])
  expect note.scrubbed(Set.of([each(ada, bob)])).passages[0].text is none
  expect note.scrubbed(Set.of([cyd])) == note
}
