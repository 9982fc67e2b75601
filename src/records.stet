// Records, what each one is derived from, and how one is scrubbed.

// A random number that stands for a candidate until they ask to be forgotten. It isn't worked out
// from their name, so it says nothing of them by itself.
pub type CandidateId = distinct u64

// A device's position among the registered devices.
pub type DeviceId = Size

pub data RecordId { author: DeviceId, serial: Size }

// Names one passage of a record.
pub data Source { record: RecordId, position: Size }

// What a passage says. A reply's quotations, one for each source, are kept apart from its own
// words, since those can look like a quotation too.
pub data Body { quotations: List<Text> = [], own_words: Text }

// The unit that's erased or kept. A shortlist has one for each entry, and other records have one.
pub data Passage {
  sources: List<Source>,
  // Everyone whose correspondence this is derived from, at any distance. It's carried along so that
  // a device can judge a late passage even if it has never seen the sources.
  candidates: List<CandidateId>,
  text: Body?,  // None once it's erased.
}

pub fn Passage.draws_on(self, candidates: Set<CandidateId>) -> Bool {
  @candidates.any(candidate => candidates.has(candidate))
}

pub type Kind = letter | reply | note | shortlist

pub data Record { id: RecordId, kind: Kind, passages: List<Passage> }

// Whether there's still something to read here that's derived from the candidate.
pub spec fn Record.reveals(self, candidate: CandidateId) -> Bool {
  any passage in @passages {
    passage.text is not none and passage.candidates.has(candidate)
  }
}

// Whether there's an empty slot here that draws on the candidate.
pub spec fn Record.has_empty_slot_of(self, candidate: CandidateId) -> Bool {
  any passage in @passages { passage.text is none and passage.candidates.has(candidate) }
}

// Whether this is `original` with the text that's derived from `forgotten` gone, and all else kept.
pub spec fn Record.is_scrubbed_from(self, original: Record, forgotten: Set<CandidateId>) -> Bool {
  @id == original.id
    and @kind == original.kind
    and @passages.size == original.passages.size
    and every position, before in original.passages {
      after = @passages[position]
      is_derived = any candidate in before.candidates { forgotten.has(candidate) }
      after.sources == before.sources
        and after.candidates == before.candidates
        and if is_derived { after.text is none } else { after.text == before.text }
    }
}

// Whether this is `original`, but for any text that it has lost and that's derived from
// `forgotten`.
pub spec fn Record.preserves(self, original: Record, forgotten: Set<CandidateId>) -> Bool {
  @id == original.id
    and @kind == original.kind
    and @passages.size == original.passages.size
    and every position, before in original.passages {
      after = @passages[position]
      after == before
        or (after == Passage { ..before, text: none }
          and any candidate in before.candidates { forgotten.has(candidate) })
    }
}

// Whether two copies are the same, apart from their text.
pub spec fn Record.matches(self, other: Record) -> Bool {
  @id == other.id
    and @kind == other.kind
    and @passages.size == other.passages.size
    and every position, theirs in other.passages {
      ours = @passages[position]
      ours.sources == theirs.sources and ours.candidates == theirs.candidates
    }
}

// Whether two copies are the same, apart from any text that's derived from `forgotten`.
pub spec fn Record.agrees_with(self, other: Record, forgotten: Set<CandidateId>) -> Bool {
  @matches(other) and every position, theirs in other.passages {
    @passages[position].text == theirs.text
      or any candidate in theirs.candidates { forgotten.has(candidate) }
  }
}

// Two copies that agree still do once each is scrubbed.
pub proof fn scrubbed_copies_agree(
  first: Record,
  first_before: Record,
  second: Record,
  second_before: Record,
  forgotten: Set<CandidateId>,
) {
  require first_before.agrees_with(second_before, forgotten)
  require first.is_scrubbed_from(first_before, forgotten)
  require second.is_scrubbed_from(second_before, forgotten)

  claim first.agrees_with(second, forgotten)
}

// An erased passage keeps its place and its opaque ids, so that the entries after it don't move up,
// and so that whatever cites it later is known to be derived from the same candidates.
pub fn Record.scrub(edit self, forgotten: Set<CandidateId>) {
  claim @is_scrubbed_from(old self, forgotten)

  for edit passage in @passages {
    if passage.draws_on(forgotten) { passage.text = none }
  }
}

pub fn Record.scrubbed(self, forgotten: Set<CandidateId>) -> Record {
  claim result.is_scrubbed_from(self, forgotten)
  claim every candidate in forgotten { not result.reveals(candidate) }

  var record = self
  record.scrub(forgotten)
  record
}
