// Turns what a recruiter writes into a record that names its sources.
import ./records { Body, CandidateId, Kind, Passage, Record, RecordId, Source }
import ./shelf { Shelf }

// Refers to one passage of a record, or to the whole record if there's no position.
pub data Citation { record: RecordId, position: Size? = none }

pub data Writing { citations: List<Citation>, text: Text }

pub type Draft =
  | letter(from: CandidateId, text: Text)
  | copy_of(letter: RecordId)
  | reply(Writing)
  | note(Writing)
  | shortlist(entries: List<Writing>)

pub type Refusal =
  | no_sources
  | missing_source(Citation)
  | mixed_entry(position: Size)
  | not_a_letter(RecordId)
  | erased_letter(RecordId)

fn passage_at(store: Shelf, source: Source) -> read Passage? {
  record = try store.records.get(source.record)
  record.passages.get(source.position)
}

// Whether the passage's sources are all in the store, and it carries their ids and no others.
spec fn carries_ids_of_sources(passage: Passage, store: Shelf) -> Bool {
  (every source in passage.sources { store.passage(source) is not none })
    and every candidate: CandidateId {
      passage.candidates.has(candidate) == any source in passage.sources {
        store.passage(source) is some(parent) and parent.candidates.has(candidate)
      }
    }
}

spec fn has_erased_source(passage: Passage, store: Shelf) -> Bool {
  any source in passage.sources {
    store.passage(source) is some(parent) and parent.text is none
  }
}

// Whether a letter carries one id, and any other passage just the ids of its sources.
pub spec fn takes_ids_from_sources(record: Record, store: Shelf) -> Bool {
  every passage in record.passages {
    if record.kind == :letter {
      passage.candidates.size == 1
    } else {
      carries_ids_of_sources(passage, store)
    }
  }
}

// Whether each passage has text, unless it's derived from `forgotten` or has an erased source.
pub spec fn lacks_text_for_a_reason(
  record: Record,
  store: Shelf,
  forgotten: Set<CandidateId>,
) -> Bool {
  every passage in record.passages {
    passage.text is not none
      or (any candidate in passage.candidates { forgotten.has(candidate) })
      or (record.kind != :letter and has_erased_source(passage, store))
  }
}

spec fn Citation.cites(self, source: Source, store: Shelf) -> Bool {
  record = store.records.get(@record) else return false
  passage = record.passages.get(source.position) else return false
  source.record == @record
    and if @position is some(position) {
      source.position == position
    } else {
      passage.text is not none or every other in record.passages { other.text is none }
    }
}

// Whether the passage's sources are all that was cited, and nothing else.
spec fn names_what_was_cited(passage: Passage, writing: Writing, store: Shelf) -> Bool {
  every source: Source {
    passage.sources.has(source)
      == any citation in writing.citations { citation.cites(source, store) }
  }
}

// Whether any text that the passage has is the words that were written for it, and nothing else.
spec fn says_only(passage: Passage, words: Text) -> Bool {
  if passage.text is some(text) { text.quotations.is_empty() and text.own_words == words }
}

// The same, but with a quotation of each source's own words.
spec fn quotes_and_says(passage: Passage, words: Text, store: Shelf) -> Bool {
  if passage.text is some(text) {
    text.own_words == words and are_own_words_of(text.quotations, passage.sources, store)
  }
}

spec fn are_own_words_of(quotations: [Text], sources: [Source], store: Shelf) -> Bool {
  quotations.size == sources.size and every at, source in sources {
    store.passage(source) is some(parent)
      and parent.text is some(text)
      and quotations[at] == text.own_words
  }
}

// A whole shortlist stands for the entries that can still be read. Otherwise one erased entry would
// erase every later note on the others.
fn sources_of(store: Shelf, citation: Citation) -> List<Source> {
  claim if succeeds {
    every source: Source { result.has(source) == citation.cites(source, store) }
  }

  record = store.records.get(citation.record) else fail Refusal.missing_source(citation)
  if citation.position is some(position) {
    if position >= record.passages.size { fail Refusal.missing_source(citation) }
    return [Source { record: citation.record, position }]
  }

  all = List.filled_by(record.passages.size, at => Source { record: citation.record, position: at })
  prove every source: Source {
    if citation.cites(source, store) { all[source.position] == source }
  }

  readable = all.filter(source => record.passages[source.position].text is not none)
  if readable.is_empty() { all } else { readable }
}

fn cited_sources(store: Shelf, citations: [Citation]) -> List<Source> {
  claim if succeeds {
    every source: Source {
      result.has(source) == any citation in citations { citation.cites(source, store) }
    }
  }

  var sources = List<Source>()
  for citation in citations { sources.append(sources_of(store, citation)) }

  sources
}

fn derive(store: Shelf, writing: Writing, is_quoting: Bool = false) -> Passage {
  claim if succeeds {
    carries_ids_of_sources(result, store) and not result.sources.is_empty()
  }

  claim if succeeds { (result.text is none) == has_erased_source(result, store) }
  claim if succeeds { names_what_was_cited(result, writing, store) }
  claim if succeeds and is_quoting { quotes_and_says(result, writing.text, store) }
  claim if succeeds and not is_quoting { says_only(result, writing.text) }

  sources = cited_sources(store, writing.citations)
  if sources.is_empty() { fail Refusal.no_sources }

  var candidates = Set<CandidateId>(), quotations = List<Text>(), is_erased = false
  for at, source in sources {
    // The candidates so far are all those of the sources so far, and no others.
    invariant every earlier in sources[..at] {
      store.passage(earlier) is some(parent)
        and every candidate in parent.candidates { candidates.has(candidate) }
    }

    invariant every candidate in candidates {
      any earlier in sources[..at] {
        store.passage(earlier) is some(parent) and parent.candidates.has(candidate)
      }
    }

    invariant is_erased == any earlier in sources[..at] {
      store.passage(earlier) is some(parent) and parent.text is none
    }

    invariant is_quoting or quotations.is_empty()
    invariant if is_quoting and not is_erased { are_own_words_of(quotations, sources[..at], store) }

    parent = passage_at(store, source) else panic("a source was checked when it was cited")
    candidates.extend(parent.candidates)
    if parent.text is some(text) {
      if is_quoting { quotations.push(text.own_words) }
    } else {
      is_erased = true
    }
  }

  text: Body? = if is_erased { none } else { Body { quotations, own_words: writing.text } }
  Passage { sources, candidates: candidates.keys(), text }
}

// An entry that drew on two candidates would be lost to one of them when the other is forgotten.
fn derive_entries(store: Shelf, writings: [Writing]) -> List<Passage> {
  claim if succeeds {
    every entry in result {
      carries_ids_of_sources(entry, store)
        and not entry.sources.is_empty()
        and entry.candidates.size == 1
    }
  }

  claim if succeeds {
    result.size == writings.size and every position, entry in result {
      (entry.text is none) == has_erased_source(entry, store)
        and names_what_was_cited(entry, writings[position], store)
        and says_only(entry, writings[position].text)
    }
  }

  if writings.is_empty() { fail Refusal.no_sources }

  var entries = List<Passage>()
  for position, writing in writings {
    entry = derive(store, writing)
    if entry.candidates.size != 1 { fail Refusal.mixed_entry(position) }
    entries.push(entry)
  }

  entries
}

// Whether it's a letter that can be read, and whose candidate's marker hasn't come.
pub spec fn is_usable_letter(store: Shelf, id: RecordId, forgotten: Set<CandidateId>) -> Bool {
  store.records.get(id) is some(record)
    and record.kind == :letter
    and (every passage in record.passages { passage.text is not none })
    and every candidate in forgotten { not record.reveals(candidate) }
}

// The copy keeps the letter's id, even if its candidate has asked to be forgotten and this device
// has yet to hear. Under a fresh id, the words would outlive the erasure.
fn copy_letter(store: Shelf, id: RecordId, forgotten: Set<CandidateId>) -> Passage {
  letter = store.records.get(id) else fail Refusal.missing_source(Citation { record: id })
  if letter.kind != :letter { fail Refusal.not_a_letter(id) }
  [original] = letter.passages else panic("a letter has one passage")
  [candidate] = original.candidates else panic("a letter carries one id")

  // It counts as erased from when its marker comes, though the sweep may not have reached it yet.
  if original.text is none or forgotten.has(candidate) { fail Refusal.erased_letter(id) }
  Passage { ..original, sources: [] }
}

// The draft's sources have to be in `store`. `forgotten` only decides which letters can be copied,
// and the record is left for a shelf to scrub.
pub fn compose(store: Shelf, id: RecordId, draft: Draft, forgotten: Set<CandidateId>) -> Record {
  claim if succeeds {
    result.id == id and (result.kind == :letter) == (draft is :letter(_, _) | :copy_of(_))
  }

  claim if succeeds { takes_ids_from_sources(result, store) }

  // Every passage but a letter has sources, and it lacks text just when one of them is erased.
  claim if succeeds {
    every passage in result.passages {
      passage.sources.is_empty() == (result.kind == :letter)
        and (passage.text is none) == has_erased_source(passage, store)
    }
  }

  claim if succeeds and draft is :letter(from, text) {
    result.passages == [Passage { sources: [], candidates: [from], text: Body { own_words: text } }]
  }

  // Any letter can be copied until it's erased or its marker comes, and nothing else can. The copy
  // has its words and its id, and no sources.
  claim if draft is :copy_of(letter) { succeeds == is_usable_letter(store, letter, forgotten) }
  claim if succeeds and draft is :copy_of(letter) {
    result.passages is [passage]
      and store.records[letter].passages is [original]
      and passage == Passage { ..original, sources: [] }
  }

  // Each passage names what was cited for it, and has the words that were written for it.
  claim if succeeds and draft is :reply(writing) {
    result.passages is [reply]
      and names_what_was_cited(reply, writing, store)
      and quotes_and_says(reply, writing.text, store)
  }

  claim if succeeds and draft is :note(writing) {
    result.passages is [note]
      and names_what_was_cited(note, writing, store)
      and says_only(note, writing.text)
  }

  claim if succeeds and draft is :shortlist(writings) {
    result.passages.size == writings.size and every position, entry in result.passages {
      names_what_was_cited(entry, writings[position], store)
        and says_only(entry, writings[position].text)
    }
  }

  claim if succeeds and (draft is :shortlist(_) or result.kind == :shortlist) {
    every entry in result.passages { entry.candidates.size == 1 }
  }

  match draft {
    :letter(from, text) => {
      letter = Passage { sources: [], candidates: [from], text: Body { own_words: text } }
      Record { id, kind: :letter, passages: [letter] }
    }
    :copy_of(letter) => Record {
      id,
      kind: :letter,
      passages: [copy_letter(store, letter, forgotten)],
    }
    :reply(writing) => {
      Record { id, kind: :reply, passages: [derive(store, writing, is_quoting: true)] }
    }
    :note(writing) => Record { id, kind: :note, passages: [derive(store, writing)] }
    :shortlist(entries) => Record { id, kind: :shortlist, passages: derive_entries(store, entries) }
  }
}
