import ./records { Body, Passage }

const ada = CandidateId(1)
const bob = CandidateId(2)

fn letter(serial: Size, candidate: CandidateId) -> Record {
  passage = Passage { sources: [], candidates: [candidate], text: Body { own_words: "Dear firm" } }
  Record { id: RecordId { author: 0, serial }, kind: :letter, passages: [passage] }
}

fn Shelf.texts(self) -> List<Text?> {
  @records.map((_, record) => record.passages[0].text?.own_words)
}

test "a late record is scrubbed before it's stored" {
  var shelf = Shelf()
  shelf.add(letter(0, ada), Set.of([ada]))
  shelf.add(letter(1, bob), Set.of([ada]))
  expect shelf.texts() == [none, "Dear firm"]
}

test "a second copy doesn't bring back erased text" {
  var shelf = Shelf()
  shelf.add(letter(0, ada), Set())
  shelf.add(letter(1, bob), Set())
  shelf.scrub(Set.of([ada]))
  shelf.add(letter(0, ada), Set())
  expect shelf.texts() == [none, "Dear firm"]
}
