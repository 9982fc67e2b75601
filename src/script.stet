// Reads one line of a script. Words are split and quoted as in a shell, and # begins a comment.
import shlex
import ./simulator { Faults, Percent }

// `final` is a whole record, and `final#2` is its second entry, at position 1.
pub data Mention { record: Text, position: Size? = none }

pub data Wording { mentions: List<Mention>, text: Text }

pub type Content =
  | application(candidate: Text, text: Text)
  | letter(candidate: Text, text: Text)
  | reapplication(letter: Text)
  | reply(Wording)
  | note(Wording)
  | shortlist(List<Wording>)

pub type Action =
  | write(record: Text, Content)
  | forget(candidate: Text)
  | join(newcomer: Text)
  | retire(retiree: Text)
  | offline
  | online
  | crash
  | restart
  | show
  | report
  | roster

pub type Step =
  | devices(List<Text>)
  | on(device: Text, Action)
  | faults(Faults)
  | run(ticks: Size)
  | settle
  | replay

pub data Mistake { message: Text }

table Verb  | operands: Str {
  devices   | "DEVICE..."
  apply     | "DEVICE RECORD CANDIDATE TEXT"
  letter    | "DEVICE RECORD CANDIDATE TEXT"
  reapply   | "DEVICE RECORD LETTER"
  reply     | "DEVICE RECORD SOURCES TEXT"
  note      | "DEVICE RECORD SOURCES TEXT"
  shortlist | "DEVICE RECORD SOURCES TEXT [SOURCES TEXT]..."
  forget    | "DEVICE CANDIDATE"
  join      | "DEVICE NEW"
  retire    | "DEVICE OLD"
  offline   | "DEVICE"
  online    | "DEVICE"
  crash     | "DEVICE"
  restart   | "DEVICE"
  show      | "DEVICE"
  report    | "DEVICE"
  roster    | "DEVICE"
  faults    | "[delay TICKS] [loss PERCENT] [replay PERCENT] [crash PERCENT]"
  run       | "TICKS"
  settle    | ""
  replay    | ""
}

fn Verb.usage(self) -> Text { "{@name} {@operands}".trim_end() }

// Returns none for a line that's blank, or only a comment.
pub fn parse_line(line: Str) -> Step? {
  words = shlex.split(line, skip_comments: true)
    else fail Mistake { message: "a quote is left open, or an escape is wrong" }

  first = try words.first()
  verb = Verb.from_name(first) else fail Mistake { message: "there's no command named '{first}'" }
  parse_step(verb, words[1..]) else fail Mistake { message: "expected: {verb.usage()}" }
}

// Returns none if the verb has the wrong number of operands.
fn parse_step(verb: Verb, operands: [Text]) -> Step? {
  match (verb, operands) {
    (:devices, [_, ..]) => :devices(operands.map(word => parse_name(word)))
    (:apply, [device, record, candidate, text]) => {
      write_step(device, record, :application(parse_name(candidate), text))
    }
    (:letter, [device, record, candidate, text]) => {
      write_step(device, record, :letter(candidate, text))
    }
    (:reapply, [device, record, letter]) => write_step(device, record, :reapplication(letter))
    (:reply, [device, record, sources, text]) => {
      write_step(device, record, :reply(parse_wording(sources, text)))
    }
    (:note, [device, record, sources, text]) => {
      write_step(device, record, :note(parse_wording(sources, text)))
    }
    (:shortlist, [device, record, _, _, ..]) if operands.size % 2 == 0 => {
      entries = operands[2..].chunks(2).map(pair => parse_wording(pair[0], pair[1]))
      write_step(device, record, :shortlist(entries))
    }
    (:forget, [device, candidate]) => :on(device, :forget(candidate))
    (:join, [device, newcomer]) => :on(device, :join(parse_name(newcomer)))
    (:retire, [device, retiree]) => :on(device, :retire(retiree))
    (:offline, [device]) => :on(device, :offline)
    (:online, [device]) => :on(device, :online)
    (:crash, [device]) => :on(device, :crash)
    (:restart, [device]) => :on(device, :restart)
    (:show, [device]) => :on(device, :show)
    (:report, [device]) => :on(device, :report)
    (:roster, [device]) => :on(device, :roster)
    (:faults, _) if operands.size % 2 == 0 => :faults(parse_faults(operands))
    (:run, [ticks]) => :run(parse_ticks(ticks))
    (:settle, []) => :settle
    (:replay, []) => :replay
    else => none
  }
}

fn write_step(device: Str, record: Str, take content: Content) -> Step {
  :on(device, :write(parse_name(record), content))
}

fn parse_name(word: Str) -> Text {
  if word.is_empty() or word.chars.any(c => c is ',' | '#' or c.is_space()) {
    fail Mistake { message: "'{word}' can't be a name, which is one word with no , or #" }
  }

  word
}

fn parse_wording(sources: Str, text: Str) -> Wording {
  Wording { mentions: sources.split(',').map(word => parse_mention(word)), text }
}

fn parse_mention(word: Str) -> Mention {
  (name, entry) = word.cut('#')
  record = parse_name(name)
  digits = entry else return Mention { record }
  if parse_size(digits) is some(number) and number >= 1 {
    return Mention { record, position: number - 1 }
  }

  fail Mistake { message: "'{word}' needs an entry's number after the #, counting from 1" }
}

// A fault that isn't named is turned off.
fn parse_faults(operands: [Text]) -> Faults {
  var faults = Faults {}
  for pair in operands.chunks(2) {
    match pair[0] {
      "delay" => faults.delay = parse_ticks(pair[1])
      "loss" => faults.loss = parse_percent(pair[1])
      "replay" => faults.replay = parse_percent(pair[1])
      "crash" => faults.crash = parse_percent(pair[1])
      else => fail Mistake { message: "there's no fault named '{pair[0]}'" }
    }
  }

  faults
}

fn parse_size(word: Str) -> Size? { Size.of(try word.parse_digits(10)) }

fn parse_ticks(word: Str) -> Size {
  parse_size(word) else fail Mistake { message: "'{word}' isn't a number of ticks" }
}

fn parse_percent(word: Str) -> Percent {
  if parse_size(word) is some(number) and Percent.of(number) is some(percent) { return percent }
  fail Mistake { message: "'{word}' isn't a percentage from 0 to 100" }
}
