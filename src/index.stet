// Where each candidate's passages are, in the order that they were stored, so that a sweep or a
// report needn't read anyone else's. It holds only the opaque ids that an empty slot keeps anyway.
import ./records { CandidateId, Record, Source }
import ./shelf { Shelf }

pub type Index { places: Map<CandidateId, List<Source>> }

pub fn Index.new() -> Index { Index { places: Map() } }

pub spec fn Index.lists(self, candidate: CandidateId, place: Source) -> Bool {
  @places.get(candidate) is some(places) and places.has(place)
}

// Whether each of the record's passages is listed under every candidate that it draws on.
pub spec fn Index.lists_all_of(self, record: Record) -> Bool {
  every position, passage in record.passages {
    every candidate in passage.candidates {
      @lists(candidate, Source { record: record.id, position })
    }
  }
}

// Whether all that's listed is on the shelf, and draws on the candidate that it's listed under.
pub spec fn Index.lists_only(self, shelf: Shelf) -> Bool {
  every candidate: CandidateId {
    every place: Source {
      if @lists(candidate, place) {
        shelf.passage(place) is some(passage) and passage.candidates.has(candidate)
      }
    }
  }
}

pub fn Index.add(edit self, record: Record) {
  claim @lists_all_of(record)
  claim every candidate: CandidateId {
    every place: Source {
      @lists(candidate, place)
        == ((old self).lists(candidate, place)
          or (place.record == record.id
            and record.passages.get(place.position) is some(passage)
            and passage.candidates.has(candidate)))
    }
  }

  for position, passage in record.passages {
    @list_under(passage.candidates, Source { record: record.id, position })
  }
}

fn Index.list_under(edit self, candidates: [CandidateId], place: Source) {
  claim every candidate: CandidateId {
    every other: Source {
      @lists(candidate, other)
        == ((old self).lists(candidate, other) or (other == place and candidates.has(candidate)))
    }
  }

  for candidate in candidates { @places.get_or_insert(candidate, []).push(place) }
}

pub fn Index.places_under(self, candidate: CandidateId) -> [Source] {
  claim every place: Source { result.has(place) == @lists(candidate, place) }

  if @places.get(candidate) is some(places) { places } else { [] }
}

pub fn Index.places_of(self, candidates: Set<CandidateId>) -> List<Source> {
  claim every candidate in candidates {
    every place: Source {
      if @lists(candidate, place) { result.has(place) }
    }
  }

  var found = List<Source>()
  for candidate in candidates { found.extend(@places_under(candidate)) }

  found
}
