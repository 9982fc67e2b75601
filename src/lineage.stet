// What "derived from a candidate" means, for proofs. It follows sources back to the letters,
// through a history of all that was ever written, oldest first. No device has such a history: each
// judges a passage by the ids that it carries, and the lemmas here show that this is the same.
import ./drafts
import ./records { CandidateId, Record, Source }
import ./shelf { Shelf }

// Whether the passage is the candidate's own letter, or has a source that's derived from them.
pub spec fn is_derived(history: [Record], source: Source, candidate: CandidateId) -> Bool {
  last = history.last() else return false
  earlier = history[..history.size - 1]
  if last.id != source.record { return is_derived(earlier, source, candidate) }

  passage = last.passages.get(source.position) else return false
  if last.kind == :letter { return passage.candidates == [candidate] }
  any parent in passage.sources { is_derived(earlier, parent, candidate) }
}

// Whether there's still something to read in this copy that's derived from the candidate.
pub spec fn has_derived_text(record: Record, candidate: CandidateId, history: [Record]) -> Bool {
  opaque

  any position, passage in record.passages {
    passage.text is not none
      and is_derived(history, Source { record: record.id, position }, candidate)
  }
}

// Whether each passage carries the ids of just those candidates that it's derived from.
spec fn carries_its_candidates(record: Record, history: [Record]) -> Bool {
  every position, passage in record.passages {
    every candidate: CandidateId {
      passage.candidates.has(candidate)
        == is_derived(history, Source { record: record.id, position }, candidate)
    }
  }
}

// Whether this is a record from the history, and each passage still has the text that it was
// written with, unless it's derived from someone who asked to be forgotten.
spec fn is_intact(record: Record, history: [Record], requests: [CandidateId]) -> Bool {
  any original in history {
    record.matches(original) and every position, passage in record.passages {
      (passage.text is not none and passage.text == original.passages[position].text)
        or any candidate in requests {
          is_derived(history, Source { record: record.id, position }, candidate)
        }
    }
  }
}

pub spec fn is_true_copy(record: Record, history: [Record], requests: [CandidateId]) -> Bool {
  opaque

  carries_its_candidates(record, history) and is_intact(record, history, requests)
}

// A device that goes by the ids finds all that's derived from the candidate, and nothing else.
pub proof fn ids_show_what_is_derived(
  record: Record,
  candidate: CandidateId,
  history: [Record],
  requests: [CandidateId],
) {
  about has_derived_text(record, candidate, history), is_true_copy(record, history, requests)

  require is_true_copy(record, history, requests)

  claim has_derived_text(record, candidate, history) == record.reveals(candidate)
}

pub proof fn copy_has_an_original(record: Record, history: [Record], requests: [CandidateId]) {
  require is_true_copy(record, history, requests)

  claim any original in history { original.id == record.id }
}

// Scrubbing takes nothing from those who didn't ask.
pub proof fn scrubbed_copy_is_true(
  record: Record,
  other: Record,
  forgotten: Set<CandidateId>,
  history: [Record],
  requests: [CandidateId],
) {
  about record.agrees_with(other, forgotten), is_true_copy(other, history, requests)

  require is_true_copy(other, history, requests) and record.agrees_with(other, forgotten)
  require every candidate in forgotten { requests.has(candidate) }

  claim is_true_copy(record, history, requests)
}

// Writing a record doesn't change what any earlier one is derived from.
pub proof fn old_copies_stay_true(history: [Record], newest: Record, requests: [CandidateId]) {
  require every earlier in history { earlier.id != newest.id }

  claim every record: Record {
    if is_true_copy(record, history, requests) {
      is_true_copy(record, history + [newest], requests)
    }
  }
}

// A new request only adds to the reasons for which a copy may lack text.
pub proof fn request_keeps_copies_true(
  history: [Record],
  requests: [CandidateId],
  newest: CandidateId,
) {
  claim every record: Record {
    if is_true_copy(record, history, requests) {
      is_true_copy(record, history, requests + [newest])
    }
  }
}

// This is the step of the induction: what holds of a record's sources holds of the record.
pub proof fn new_record_is_true(
  record: Record,
  store: Shelf,
  forgotten: Set<CandidateId>,
  history: [Record],
  requests: [CandidateId],
) {
  require every _, stored in store.records { is_true_copy(stored, history, requests) }
  require drafts.takes_ids_from_sources(record, store)
  require drafts.lacks_text_for_a_reason(record, store, forgotten)
  require every candidate in forgotten { requests.has(candidate) }

  claim is_true_copy(record, history + [record], requests)

  candidates_are_passed_on(record, store, history)
}

proof fn candidates_are_passed_on(record: Record, store: Shelf, history: [Record]) {
  require every _, stored in store.records { carries_its_candidates(stored, history) }
  require drafts.takes_ids_from_sources(record, store)

  claim carries_its_candidates(record, history + [record])

  prove every source: Source {
    if store.passage(source) is some(parent) {
      every candidate: CandidateId {
        parent.candidates.has(candidate) == is_derived(history, source, candidate)
      }
    }
  }
}
