// Carries out a script's steps on the simulator, playing the recruiters and the candidates.
import random
import ./drafts { Citation, Draft, Refusal, Writing }
import ./names { Names }
import ./records { CandidateId, DeviceId }
import ./script { Action, Content, Mistake, Step, Wording }
import ./simulator { Crashed, Simulator, Wiped }
import ./views

pub type Runner {
  simulator: Simulator,
  names: Names,
  id_source: random.Rng,  // Apart from the simulator's, so that faults don't change the ids.
  given_up: Set<CandidateId> = Set(),  // The ids whose owners have asked to be forgotten.
}

// Takes a script's first step, which has to register the devices.
pub fn Runner.new(first: Step, seed: u64) -> Runner {
  :devices(devices) = first else fail Mistake { message: "a script begins with: devices DEVICE..." }
  Runner {
    simulator: Simulator(devices.size, random.stream(seed, 0)),
    names: Names(devices),
    id_source: random.stream(seed, 1),
  }
}

// Returns the lines to print.
pub fn Runner.perform(edit self, step: Step) -> List<Text> {
  match step {
    :devices(_) => fail Mistake { message: "the devices are already registered" }
    :on(device, action) => @act(@names.device(device), action) catch e {
      match e {
        Mistake(mistake) => fail mistake
        Crashed(_) => fail Mistake { message: "{device} has crashed, and needs a restart" }
        Wiped(wiped) => {
          is_running = @simulator.conditions[wiped.device].is_running
          also = if is_running { "" } else { "crashed, and has " }
          fail Mistake { message: "{device} has {also}been wiped for good" }
        }
        Refusal(refusal) => fail Mistake { message: @explain(refusal, device) }
      }
    }
    :faults(faults) => {
      @simulator.faults = faults
      []
    }
    :run(ticks) => ["ran {views.tally_line(@simulator.run(ticks))}"]
    :settle => {
      _ = @simulator.settle()
      []
    }
    :replay => ["replayed {@simulator.replay_everything().replayed.with_noun("old packet")}"]
  }
}

fn Runner.act(edit self, device: DeviceId, action: Action) -> List<Text> {
  match action {
    :write(record, content) => @write(device, record, content)
    :offline => @simulator.set_online(device, false)
    :online => @simulator.set_online(device, true)
    :crash => @simulator.crash(device)
    :restart => @simulator.restart(device)
    :show => {
      return views.disk_lines(
        @simulator.cluster.nodes[device],
        @simulator.conditions[device],
        @names,
      )
    }
    :forget(candidate) => @forget(device, candidate)
    :join(newcomer) => {
      @simulator.join(device)
      @names.add_device(newcomer)
    }
    :retire(retiree) => @retire(device, @names.device(retiree))
    :report => {
      @simulator.check_usable(device)
      return views.report_lines(@simulator.cluster, device, @names)
    }
    :roster => {
      @simulator.check_usable(device)
      return views.roster_lines(@simulator.cluster.nodes[device], @names)
    }
  }

  []
}

fn Runner.write(edit self, device: DeviceId, record: Str, content: Content) {
  @names.check_unused(record)
  draft: Draft = match content {
    :application(candidate, text) => :letter(@id_for_application(candidate), text)
    :letter(candidate, text) => :letter(@id_for_letter(candidate), text)
    :reapplication(letter) => :copy_of(@names.record(letter))
    :reply(wording) => :reply(@resolve(wording))
    :note(wording) => :note(@resolve(wording))
    :shortlist(entries) => :shortlist(entries.map(wording => @resolve(wording)))
  }

  id = @simulator.write(device, draft)
  @names.add_record(record, id, is_shortlist: draft is :shortlist(_))
}

// A candidate who applies twice keeps one id, so that one marker covers both applications. One who
// has asked to be forgotten gets a new id, whether or not that erasure is complete.
fn Runner.id_for_application(edit self, candidate: Str) -> CandidateId {
  if @names.latest_id(candidate) is some(id) and not @given_up.has(id) { return id }
  id = CandidateId(@id_source.next())
  @names.add_id(candidate, id)
  id
}

fn Runner.id_for_letter(self, candidate: Str) -> CandidateId {
  @names.ids_of(candidate).last() else panic("a candidate is named along with their first id")
}

// A request names every id that the candidate has had, since an earlier request may be stuck on a
// device that never comes back.
fn Runner.forget(edit self, device: DeviceId, candidate: Str) {
  for id in @names.ids_of(candidate) {
    @simulator.forget(device, id)
    @given_up.add(id)
  }
}

fn Runner.retire(edit self, device: DeviceId, retiree: DeviceId) {
  @simulator.check_usable(device)
  name = @names.device_name(device)
  if retiree == device { fail Mistake { message: "{name} can't retire itself" } }
  if not @simulator.cluster.nodes[device].roster.knows(retiree) {
    fail Mistake { message: "{name} hasn't heard of {@names.device_name(retiree)}" }
  }

  @simulator.retire(device, retiree)
}

fn Runner.resolve(self, wording: Wording) -> Writing {
  citations = wording.mentions.map(mention => {
    Citation { record: @names.record(mention.record), position: mention.position }
  })

  Writing { citations, text: wording.text }
}

fn Runner.explain(self, refusal: Refusal, device: Str) -> Text {
  match refusal {
    :no_sources => "a record has to name its sources"
    :missing_source(citation) => {
      entry = if citation.position is some(position) { "#{position + 1}" } else { "" }
      "{device} doesn't have '{@names.record_name(citation.record)}{entry}'"
    }
    :mixed_entry(position) => "entry {position + 1} draws on more than one candidate"
    :not_a_letter(record) => "'{@names.record_name(record)}' isn't a letter"
    :erased_letter(record) => {
      "'{@names.record_name(record)}' has been erased, so there are no words to use"
    }
  }
}
