// The names that a script uses, and the ids that they stand for. They're outside the simulated
// world: no device or packet ever holds one.
import ./records { CandidateId, DeviceId, RecordId, Source }
import ./script { Mistake }

pub type Names {
  devices: Set<Text> = Set(),
  record_ids: Map<Text, RecordId> = Map(),
  record_names: Map<RecordId, Text> = Map(),
  shortlists: Set<RecordId> = Set(),
  // Every id that each candidate has been given, oldest first. In life, the candidate keeps these.
  candidate_ids: Map<Text, List<CandidateId>> = Map(),
  candidate_names: Map<CandidateId, Text> = Map(),
}

pub fn Names.new(devices: [Text]) -> Names {
  var names = Names {}
  for name in devices { names.add_device(name) }
  names
}

pub fn Names.add_device(edit self, name: Str) {
  if not @devices.add(name) { fail Mistake { message: "'{name}' is registered twice" } }
}

pub fn Names.device(self, name: Str) -> DeviceId {
  @devices.position(name) else fail Mistake { message: "there's no device named '{name}'" }
}

pub fn Names.device_name(self, device: DeviceId) -> Str { @devices.key_at(device) }

pub fn Names.record(self, name: Str) -> RecordId {
  @record_ids.get(name) else fail Mistake { message: "there's no record named '{name}'" }
}

pub fn Names.record_name(self, id: RecordId) -> Str { @record_names[id] }

pub fn Names.passage_name(self, source: Source) -> Text {
  name = @record_name(source.record)
  if @shortlists.has(source.record) { "{name}#{source.position + 1}" } else { name }
}

pub fn Names.check_unused(self, record: Str) {
  if @record_ids.has(record) {
    fail Mistake { message: "there's already a record named '{record}'" }
  }
}

pub fn Names.add_record(edit self, name: Str, id: RecordId, is_shortlist: Bool) {
  if is_shortlist { @shortlists.add(id) }
  @record_ids[name] = id
  @record_names[id] = name
}

pub fn Names.latest_id(self, candidate: Str) -> CandidateId? {
  (try @candidate_ids.get(candidate)).last()
}

pub fn Names.ids_of(self, candidate: Str) -> List<CandidateId> {
  @candidate_ids.get(candidate) else fail Mistake { message: "'{candidate}' hasn't applied" }
}

pub fn Names.candidate_name(self, id: CandidateId) -> Str { @candidate_names[id] }

// Returns the ids that the same person had before this one, oldest first.
pub fn Names.earlier_ids(self, id: CandidateId) -> [CandidateId] {
  ids = @candidate_ids[@candidate_name(id)]
  position = ids.find(id) else panic("an id is listed under its owner's name")
  ids[..position]
}

pub fn Names.add_id(edit self, candidate: Str, id: CandidateId) {
  @candidate_ids.get_or_insert(candidate, []).push(id)
  @candidate_names[id] = candidate
}
