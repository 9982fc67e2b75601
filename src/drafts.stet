// Turns what a recruiter writes into a record that names its sources.
import ./records { CandidateId, Kind, Passage, Record, RecordId, Source }
import ./shelf { Shelf }

// Refers to one passage of a record, or to the whole record if there's no position.
pub data Citation { record: RecordId, position: Size? = none }

pub data Writing { citations: List<Citation>, text: Text }

pub type Draft =
  | letter(from: CandidateId, text: Text)
  | reply(Writing)
  | note(Writing)
  | shortlist(entries: List<Writing>)

pub type Refusal = no_sources | missing_source(Citation) | mixed_entry(position: Size)

const quote_mark = "> "

fn passage_at(store: Shelf, source: Source) -> read Passage? {
  record = try store.records.get(source.record)
  record.passages.get(source.position)
}

// Whether the passage has taken on all of its sources' candidates, and has no text if one of them
// is erased.
pub spec fn inherits(passage: Passage, store: Shelf) -> Bool {
  every source in passage.sources {
    store.records.get(source.record) is some(record)
      and record.passages.get(source.position) is some(parent)
      and every candidate in parent.candidates { passage.candidates.has(candidate) }
      and if parent.text is none { passage.text is none }
  }
}

// A whole shortlist stands for the entries that can still be read. Otherwise one erased entry would
// erase every later note on the others.
fn sources_of(store: Shelf, citation: Citation) -> List<Source> {
  record = store.records.get(citation.record) else fail Refusal.missing_source(citation)
  if citation.position is some(position) {
    if position >= record.passages.size { fail Refusal.missing_source(citation) }
    return [Source { record: citation.record, position }]
  }

  all = List.filled_by(record.passages.size, at => Source { record: citation.record, position: at })
  readable = all.filter(source => record.passages[source.position].text is not none)
  if readable.is_empty() { all } else { readable }
}

// Quotes the source's own lines, and not those that it quoted in turn.
fn quotation(text: Str) -> Text {
  own_lines = text.lines().filter(line => not line.starts_with(quote_mark))
  own_lines.map(line => "{quote_mark}{line}\n").join("")
}

fn derive(store: Shelf, writing: Writing, is_quoting: Bool = false) -> Passage {
  claim if succeeds { inherits(result, store) and not result.sources.is_empty() }

  sources = writing.citations.flat_map(citation => sources_of(store, citation))
  if sources.is_empty() { fail Refusal.no_sources }

  var candidates = Set<CandidateId>(), quoted = "", has_erased_source = false
  for source in sources {
    parent = passage_at(store, source) else panic("a source was checked when it was cited")
    candidates.extend(parent.candidates)
    if parent.text is some(text) {
      if is_quoting { quoted.add(quotation(text)) }
    } else {
      has_erased_source = true
    }
  }

  text: Text? = if has_erased_source { none } else { quoted + writing.text }
  Passage { sources, candidates: candidates.keys(), text }
}

// An entry that drew on two candidates would be lost to one of them when the other is forgotten.
fn derive_entries(store: Shelf, writings: [Writing]) -> List<Passage> {
  claim if succeeds {
    every entry in result {
      inherits(entry, store) and not entry.sources.is_empty() and entry.candidates.size == 1
    }
  }

  if writings.is_empty() { fail Refusal.no_sources }

  var entries = List<Passage>()
  for position, writing in writings {
    entry = derive(store, writing)
    if entry.candidates.size != 1 { fail Refusal.mixed_entry(position) }
    entries.push(entry)
  }

  entries
}

// The draft's sources have to be in `store`.
pub fn compose(store: Shelf, id: RecordId, draft: Draft) -> Record {
  claim if succeeds { result.id == id }
  claim if succeeds {
    every passage in result.passages { inherits(passage, store) }
  }

  claim if succeeds and draft is :letter(from, _) {
    every passage in result.passages { passage.candidates == [from] }
  }

  claim if succeeds and draft is not :letter(_, _) {
    every passage in result.passages { not passage.sources.is_empty() }
  }

  claim if succeeds and result.kind == :shortlist {
    every entry in result.passages { entry.candidates.size == 1 }
  }

  match draft {
    :letter(from, text) => {
      Record { id, kind: :letter, passages: [Passage { sources: [], candidates: [from], text }] }
    }
    :reply(writing) => {
      Record { id, kind: :reply, passages: [derive(store, writing, is_quoting: true)] }
    }
    :note(writing) => Record { id, kind: :note, passages: [derive(store, writing)] }
    :shortlist(entries) => Record { id, kind: :shortlist, passages: derive_entries(store, entries) }
  }
}
