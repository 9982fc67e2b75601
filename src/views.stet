// Puts what a device holds and knows into lines for a person to read.
import ./names { Names }
import ./node { Node }
import ./records { Passage, Record, Source }
import ./simulator { Condition, Tally }

pub fn tally_line(tally: Tally) -> Text {
  packets = "{tally.sent.with_noun("packet")} sent, {tally.lost.with_commas()} lost"
  crashes = tally.crashes.with_noun("crash", "crashes")
  "{tally.ticks.with_noun("tick")}: {packets}, {tally.replayed.with_commas()} replayed, {crashes}"
}

// Lists everything on the device's disk, including each queued copy of a record.
pub fn disk_lines(node: Node, condition: Condition, names: Names) -> List<Text> {
  state = if not condition.is_running {
    " (crashed)"
  } else if condition.is_online {
    ""
  } else {
    " (offline)"
  }

  count = node.store.records.size.with_noun("record")
  var lines: List<Text> = ["{names.device_name(node.id)}{state} holds {count}"]
  for _, record in node.store.records { add_record(edit lines, "  ", record, names) }
  for peer, queue in node.queues {
    if queue.records.is_empty() { continue }
    lines.push("  queued for {names.device_name(peer)}:")
    for _, record in queue.records { add_record(edit lines, "    ", record, names) }
  }

  lines
}

fn add_record(edit lines: List<Text>, indent: Str, record: Record, names: Names) {
  for position, passage in record.passages {
    label = "{record.kind.name} {names.passage_name(Source { record: record.id, position })}"
    lines.push("{indent}{label}{sources_phrase(passage, names)}: {text_phrase(passage)}")
  }
}

fn sources_phrase(passage: Passage, names: Names) -> Text {
  if passage.sources.is_empty() { return "" }
  " from {passage.sources.map(source => names.passage_name(source)).join(",")}"
}

fn text_phrase(passage: Passage) -> Text {
  text = passage.text else return "[erased]"
  "\"{text.lines().join(" / ")}\""
}
