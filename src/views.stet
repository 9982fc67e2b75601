// Puts what a device holds and knows into lines for a person to read.
import ./cluster { Cluster }
import ./names { Names }
import ./node { Node, Status }
import ./records { CandidateId, DeviceId, Passage, Record, Source }
import ./roster { Roster }
import ./simulator { Condition, Tally }

pub fn tally_line(tally: Tally) -> Text {
  packets = "{tally.sent.with_noun("packet")} sent, {tally.lost.with_commas()} lost"
  crashes = tally.crashes.with_noun("crash", "crashes")
  "{tally.ticks.with_noun("tick")}: {packets}, {tally.replayed.with_commas()} replayed, {crashes}"
}

// Reports each erasure that the device has heard of, from what that device knows.
pub fn report_lines(cluster: Cluster, device: DeviceId, names: Names) -> List<Text> {
  node = cluster.nodes[device]
  count = node.forgotten.size.with_noun("erasure")
  var lines: List<Text> = ["{names.device_name(device)} knows of {count}"]
  var listed = copy node.forgotten
  for candidate in node.forgotten {
    // The request also covered the person's earlier ids, whose markers may still be on their way.
    for earlier in names.earlier_ids(candidate) {
      if listed.add(earlier) {
        lines.push("  {marker_label(earlier, names)}: incomplete, not yet heard of here")
      }
    }

    status = cluster.status(device, candidate)
    lines.push("  {marker_label(candidate, names)}: {status_phrase(status, node.roster, names)}")
    for source in node.erased_passages(candidate) {
      record = node.store.records[source.record]
      lines.push("    erased {passage_label(record, source.position, names)}")
    }
  }

  lines
}

fn marker_label(candidate: CandidateId, names: Names) -> Text {
  "marker {u64(candidate).hex(16)} ({names.candidate_name(candidate)})"
}

fn status_phrase(status: Status, roster: Roster, names: Names) -> Text {
  match status {
    :complete => "complete, confirmed by every device"
    :waiting_for(devices) => "incomplete, waiting for {devices_phrase(devices, roster, names)}"
    :closed(devices) => "closed, but not confirmed by {devices_phrase(devices, roster, names)}"
  }
}

fn devices_phrase(devices: [DeviceId], roster: Roster, names: Names) -> Text {
  tagged = devices.map(device => {
    tag = if roster.standing_of(device) == :retired { " (retired)" } else { "" }
    "{names.device_name(device)}{tag}"
  })

  tagged.join(", ")
}

pub fn roster_lines(node: Node, names: Names) -> List<Text> {
  devices = node.roster.devices()
  heading = "{names.device_name(node.id)} knows of {devices.size.with_noun("device")}"
  [heading] + devices.map(device => {
    "  {names.device_name(device)}: {node.roster.standing_of(device).label}"
  })
}

// Lists everything on the device's disk, including each queued copy of a record.
pub fn disk_lines(node: Node, condition: Condition, names: Names) -> List<Text> {
  state = if node.is_wiped() {
    " (wiped)"
  } else if not condition.is_running {
    " (crashed)"
  } else if condition.is_online {
    ""
  } else {
    " (offline)"
  }

  count = node.store.records.size.with_noun("record")
  var lines: List<Text> = ["{names.device_name(node.id)}{state} holds {count}"]
  for _, record in node.store.records { add_record(edit lines, "  ", record, names) }
  for peer, queue in node.queues {
    if queue.records.is_empty() { continue }
    lines.push("  queued for {names.device_name(peer)}:")
    for _, record in queue.records { add_record(edit lines, "    ", record, names) }
  }

  lines
}

fn add_record(edit lines: List<Text>, indent: Str, record: Record, names: Names) {
  for position, passage in record.passages {
    label = passage_label(record, position, names)
    lines.push("{indent}{label}{sources_phrase(passage, names)}: {text_phrase(passage)}")
  }
}

fn passage_label(record: Record, position: Size, names: Names) -> Text {
  "{record.kind.name} {names.passage_name(Source { record: record.id, position })}"
}

fn sources_phrase(passage: Passage, names: Names) -> Text {
  if passage.sources.is_empty() { return "" }
  " from {passage.sources.map(source => names.passage_name(source)).join(",")}"
}

fn text_phrase(passage: Passage) -> Text {
  text = passage.text else return "[erased]"
  quoted = text.quotations.flat_map(words => words.lines().map(line => "> {line}"))
  own = text.own_words.lines().map(line => Text(line))
  "\"{(quoted + own).join(" / ")}\""
}
