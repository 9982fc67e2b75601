// Where each candidate's passages are, so that a sweep needn't read anyone else's. It holds only
// the opaque ids that an empty slot keeps anyway.
import ./records { CandidateId, Record, Source }

pub type Index { places: Map<CandidateId, List<Source>> }

pub fn Index.new() -> Index { Index { places: Map() } }

pub spec fn Index.lists(self, candidate: CandidateId, place: Source) -> Bool {
  @places.get(candidate) is some(places) and places.has(place)
}

// Whether each of the record's passages is listed under every candidate that it draws on.
pub spec fn Index.lists_all_of(self, record: Record) -> Bool {
  every position, passage in record.passages {
    every candidate in passage.candidates {
      @lists(candidate, Source { record: record.id, position })
    }
  }
}

pub spec fn Index.includes(self, other: Index) -> Bool {
  every candidate: CandidateId {
    every place: Source {
      if other.lists(candidate, place) { @lists(candidate, place) }
    }
  }
}

pub fn Index.add(edit self, record: Record) {
  claim @lists_all_of(record) and @includes(old self)

  for position, passage in record.passages {
    @list_under(passage.candidates, Source { record: record.id, position })
  }
}

fn Index.list_under(edit self, candidates: [CandidateId], place: Source) {
  claim @includes(old self) and every candidate in candidates { @lists(candidate, place) }

  for candidate in candidates { @places.get_or_insert(candidate, []).push(place) }
}

pub fn Index.places_of(self, candidates: Set<CandidateId>) -> List<Source> {
  claim every candidate in candidates {
    every place: Source {
      if @lists(candidate, place) { result.has(place) }
    }
  }

  var found = List<Source>()
  for candidate in candidates {
    if @places.get(candidate) is some(places) { found.extend(places) }
  }

  found
}
