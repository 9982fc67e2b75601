// What "derived from a candidate" means, for proofs. It follows sources back to the letters,
// through a history of all that was ever written, oldest first. No device has such a history: each
// judges a passage by the ids that it carries, and the lemma here shows that this comes to the same
// thing.
import ./drafts
import ./records { CandidateId, Record, Source }
import ./shelf { Shelf }

// Whether the passage is the candidate's own letter, or has a source that's derived from them.
pub spec fn is_derived(history: [Record], source: Source, candidate: CandidateId) -> Bool {
  last = history.last() else return false
  earlier = history[..history.size - 1]
  if last.id != source.record { return is_derived(earlier, source, candidate) }

  passage = last.passages.get(source.position) else return false
  if last.kind == :letter { return passage.candidates == [candidate] }
  any parent in passage.sources { is_derived(earlier, parent, candidate) }
}

// Whether there's still something to read in this copy that's derived from the candidate.
pub spec fn has_derived_text(record: Record, candidate: CandidateId, history: [Record]) -> Bool {
  any position, passage in record.passages {
    passage.text is not none
      and is_derived(history, Source { record: record.id, position }, candidate)
  }
}

// Whether each passage carries the ids of just those candidates that it's derived from.
pub spec fn carries_its_origins(record: Record, history: [Record]) -> Bool {
  every position, passage in record.passages {
    every candidate: CandidateId {
      passage.candidates.has(candidate)
        == is_derived(history, Source { record: record.id, position }, candidate)
    }
  }
}

// Whether this is a record from the history, with its sources and its ids as they were written.
pub spec fn is_known(record: Record, history: [Record]) -> Bool {
  carries_its_origins(record, history) and any original in history { record.matches(original) }
}

// So a device that goes by the ids erases what's derived from the candidate, and only that.
pub proof fn ids_show_what_is_derived(record: Record, candidate: CandidateId, history: [Record]) {
  about has_derived_text(record, candidate, history)

  require is_known(record, history)

  claim has_derived_text(record, candidate, history) == record.reveals(candidate)
}

pub proof fn copy_is_known(record: Record, other: Record, history: [Record]) {
  require is_known(other, history) and record.matches(other)

  claim is_known(record, history)
}

pub proof fn old_record_stays_known(record: Record, history: [Record], newest: Record) {
  require is_known(record, history)
  require every earlier in history { earlier.id != newest.id }

  claim is_known(record, history + [newest])
}

pub proof fn new_record_is_known(record: Record, history: [Record], store: Shelf) {
  require every _, stored in store.records { is_known(stored, history) }
  require drafts.takes_ids_from_sources(record, store)

  claim is_known(record, history + [record])
}
