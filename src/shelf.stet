// A collection of records. A device has one for its store, and one for each peer's queued messages.
import ./records { CandidateId, DeviceId, Passage, Record, RecordId, Source }

pub type Shelf { pub readonly records: Map<RecordId, Record> }
  claim every id, record in @records { record.id == id }

pub fn Shelf.new() -> Shelf { Shelf { records: Map() } }

pub spec fn Shelf.reveals(self, candidate: CandidateId) -> Bool {
  any _, record in @records { record.reveals(candidate) }
}

pub spec fn Shelf.passage(self, source: Source) -> Passage? {
  record = @records.get(source.record) else return none
  record.passages.get(source.position)
}

// This is the only way onto a shelf, so a record is always scrubbed before it's stored. A second
// copy is ignored, so that a replayed one can't bring back erased text.
pub fn Shelf.add(edit self, record: Record, forgotten: Set<CandidateId>) {
  claim @records.has(record.id)
  claim if not (old @records).has(record.id) {
    @records[record.id].is_scrubbed_from(record, forgotten)
  }

  claim every id, before in old @records { @records.get(id) == before }
  claim every id, _ in @records { id == record.id or (old @records).has(id) }
  claim every candidate in forgotten {
    if @reveals(candidate) { (old self).reveals(candidate) }
  }

  if not @records.has(record.id) { @records[record.id] = record.scrubbed(forgotten) }
}

// Whether this is `before`, with nothing more but scrubbed copies of the other shelf's records.
pub spec fn Shelf.adds_to(self, before: Shelf, other: Shelf, forgotten: Set<CandidateId>) -> Bool {
  (every id, record in before.records { @records.get(id) == record })
    and every id, record in @records {
      before.records.has(id)
        or (other.records.get(id) is some(original)
          and record.is_scrubbed_from(original, forgotten))
    }
}

pub fn Shelf.add_from(edit self, other: Shelf, ids: [RecordId], forgotten: Set<CandidateId>) {
  claim @adds_to(old self, other, forgotten) and every id in ids { @records.has(id) }

  for id in ids { @add(other.records[id], forgotten) }
}

pub fn Shelf.remove(edit self, id: RecordId) {
  claim not @records.has(id)
  claim every other: RecordId {
    other == id or @records.get(other) == (old @records).get(other)
  }

  claim every candidate: CandidateId {
    if @reveals(candidate) { (old self).reveals(candidate) }
  }

  @records.swap_remove(id)
}

// Whether this has the same records as `original`, but for the text that's derived from
// `forgotten`.
pub spec fn Shelf.is_scrubbed_from(self, original: Shelf, forgotten: Set<CandidateId>) -> Bool {
  (every candidate in forgotten { not @reveals(candidate) })
    and (every id, _ in @records { original.records.has(id) })
    and every id, before in original.records {
      @records.get(id) is some(after) and after.is_scrubbed_from(before, forgotten)
    }
}

pub fn Shelf.scrub(edit self, forgotten: Set<CandidateId>) {
  claim @is_scrubbed_from(old self, forgotten)

  for _, edit record in @records { record.scrub(forgotten) }
}

// Whether all the text here that's derived from `forgotten` is in one of these places.
pub spec fn Shelf.reveals_only_at(self, places: [Source], forgotten: Set<CandidateId>) -> Bool {
  every id, record in @records {
    every position, passage in record.passages {
      if passage.text is not none and passage.draws_on(forgotten) {
        places.has(Source { record: id, position })
      }
    }
  }
}

// Does what `scrub` does, but looks only in these places, which needn't all be on this shelf.
pub fn Shelf.scrub_at(edit self, places: [Source], forgotten: Set<CandidateId>) {
  proved require @reveals_only_at(places, forgotten)

  claim @is_scrubbed_from(old self, forgotten)

  for at, place in places {
    invariant every id, _ in @records { (old @records).has(id) }
    invariant every id, before in old @records {
      @records.get(id) is some(after) and after.preserves(before, forgotten)
    }

    invariant every done in places[..at] {
      if @passage(done) is some(passage) { passage.text is none or not passage.draws_on(forgotten) }
    }

    edit record = @records.get(place.record) else continue
    edit passage = record.passages.get(place.position) else continue
    if passage.text is not none and passage.draws_on(forgotten) { passage.text = none }
  }
}

// Returns a scrubbed copy of all but one author's records.
pub fn Shelf.copy_without(self, author: DeviceId, forgotten: Set<CandidateId>) -> Shelf {
  claim every id: RecordId {
    result.records.has(id) == (@records.has(id) and id.author != author)
  }

  claim every id, record in result.records { record.is_scrubbed_from(@records[id], forgotten) }

  claim every candidate in forgotten { not result.reveals(candidate) }

  var shelf = Shelf { records: @records.filter((id, _) => id.author != author) }
  shelf.scrub(forgotten)
  shelf
}
