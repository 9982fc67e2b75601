// Puts what a device holds and knows into lines for a person to read.
import ./cluster { Cluster }
import ./names { Names }
import ./node { Node, Status }
import ./records { CandidateId, DeviceId, Passage, Record, Source }
import ./simulator { Condition, Tally }

pub fn tally_line(tally: Tally) -> Text {
  packets = "{tally.sent.with_noun("packet")} sent, {tally.lost.with_commas()} lost"
  crashes = tally.crashes.with_noun("crash", "crashes")
  "{tally.ticks.with_noun("tick")}: {packets}, {tally.replayed.with_commas()} replayed, {crashes}"
}

// Reports each erasure that the device has heard of. It uses only what that device knows.
pub fn report_lines(cluster: Cluster, device: DeviceId, names: Names) -> List<Text> {
  node = cluster.nodes[device]
  erased = erased_labels(node, names)
  count = node.forgotten.size.with_noun("erasure")
  var lines: List<Text> = ["{names.device_name(device)} knows of {count}"]
  for candidate, labels in erased {
    marker = "marker {u64(candidate).hex(16)} ({names.candidate_name(candidate)})"
    lines.push("  {marker}: {status_phrase(cluster.status(device, candidate), names)}")
    for label in labels { lines.push("    erased {label}") }
  }

  lines
}

// Lists the erased passages in the node's store, under each forgotten candidate that they drew on.
fn erased_labels(node: Node, names: Names) -> Map<CandidateId, List<Text>> {
  var erased = Map.of(node.forgotten.keys(), candidate => (candidate, List<Text>()))
  for _, record in node.store.records {
    for position, passage in record.passages {
      if passage.text is not none { continue }
      for candidate in passage.candidates {
        if edit erased.get(candidate) is some(labels) {
          labels.push(passage_label(record, position, names))
        }
      }
    }
  }

  erased
}

fn status_phrase(status: Status, names: Names) -> Text {
  match status {
    :complete => "complete, confirmed by every device"
    :waiting_for(devices) => {
      "incomplete, waiting for {devices.map(device => names.device_name(device)).join(", ")}"
    }
  }
}

// Lists everything on the device's disk, including each queued copy of a record.
pub fn disk_lines(node: Node, condition: Condition, names: Names) -> List<Text> {
  state = if not condition.is_running {
    " (crashed)"
  } else if condition.is_online {
    ""
  } else {
    " (offline)"
  }

  count = node.store.records.size.with_noun("record")
  var lines: List<Text> = ["{names.device_name(node.id)}{state} holds {count}"]
  for _, record in node.store.records { add_record(edit lines, "  ", record, names) }
  for peer, queue in node.queues {
    if queue.records.is_empty() { continue }
    lines.push("  queued for {names.device_name(peer)}:")
    for _, record in queue.records { add_record(edit lines, "    ", record, names) }
  }

  lines
}

fn add_record(edit lines: List<Text>, indent: Str, record: Record, names: Names) {
  for position, passage in record.passages {
    label = passage_label(record, position, names)
    lines.push("{indent}{label}{sources_phrase(passage, names)}: {text_phrase(passage)}")
  }
}

fn passage_label(record: Record, position: Size, names: Names) -> Text {
  "{record.kind.name} {names.passage_name(Source { record: record.id, position })}"
}

fn sources_phrase(passage: Passage, names: Names) -> Text {
  if passage.sources.is_empty() { return "" }
  " from {passage.sources.map(source => names.passage_name(source)).join(",")}"
}

fn text_phrase(passage: Passage) -> Text {
  text = passage.text else return "[erased]"
  "\"{text.lines().join(" / ")}\""
}
