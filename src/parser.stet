// Reads a model file, whose format is in README.md.
import unicode
import ./distribution { Distribution }
import ./linking { NamedGroup, NamedPart, system_name }
import ./model { Crews, Maintenance, Mistake, Model, Part, Priority, default_priority }
import ./spans { Span }
import ./structure { Structure }

// The lines that belong to the `part` line above them, by their first words.
type Setting = life | repair | start | maintenance | priority

// A `part` line, with the settings that have followed it so far.
type PartBlock {
  line: Int,
  names: List<Text>,
  life: Distribution? = none,
  repair: Distribution? = none,
  start_failure_chance: F64? = none,
  maintenance: Maintenance? = none,
  priority: Priority? = none,
}

type Draft {
  crews: Crews? = none,
  interrupts_for_outages: Bool = false,
  blocks: List<PartBlock> = [],
  groups: List<NamedGroup> = [],
  is_in_block: Bool = false,
}
  claim if @is_in_block { @blocks.size > 0 }

fn checked_name(line: Int, word: Str) -> Text {
  if word == system_name or word == "standby" {
    fail Mistake { line, message: "'{word}' can't be used as a name" }
  }

  if not word.chars.all(c => unicode.is_letter(c) or c is '0'..='9' | '_' | '-' | '.') {
    fail Mistake { line, message: "'{word}' isn't a name, which has letters, digits, _, - and ." }
  }

  word
}

fn parse_group(line: Int, take name: Text, words: [Str]) -> NamedGroup {
  ["needs", how_many, "of", _, ..] = words else fail Mistake {
    line,
    message: "expected 'needs all of', 'needs any of' or 'needs 2 of', and members",
  }

  members = words[3..]
  duty_end = members.find("standby") else members.size
  on_duty = members[..duty_end].map(word => checked_name(line, word))
  standbys = members[min(duty_end + 1, members.size)..].map(word => checked_name(line, word))
  if duty_end < members.size and (on_duty.is_empty() or standbys.is_empty()) {
    fail Mistake { line, message: "expected members both before and after 'standby'" }
  }

  need = match how_many {
    "all" => on_duty.size
    "any" => 1
    else => {
      if how_many.to_int() is some(number) and 1 <= number <= on_duty.size {
        number
      } else {
        fail Mistake { line, message: "this group can need all, any or from 1 to {on_duty.size}" }
      }
    }
  }

  NamedGroup { line, name, need, members: on_duty + standbys, standby_count: standbys.size }
}

// A zero looks like any other time, so showing the forms that are expected wouldn't explain it.
fn check_no_time_is_zero(line: Int, words: [Str]) {
  zero = words.first_where(word => spans.is_zero(word)) else return
  fail Mistake {
    line,
    message: "the time must be above zero, but '{zero}' is zero to the nearest millisecond",
  }
}

fn parse_distribution(line: Int, words: [Str]) -> Distribution {
  distribution.parse(words) else fail Mistake { line, message: "expected {distribution.forms}" }
}

fn parse_crews(line: Int, words: [Str]) -> Crews {
  if words is [word] and word.to_int() is some(number) and number >= 1 { return number }
  fail Mistake { line, message: "expected a number of crews, which is 1 or more" }
}

fn parse_start_failure(line: Int, words: [Str]) -> F64 {
  if words is ["fails", word] and word.strip_suffix("%") is some(digits) {
    if spans.parse_number(digits) is some(percent) and 0.0 <= percent <= 100.0 {
      return percent / 100.0
    }
  }

  fail Mistake { line, message: "expected a chance from 0% to 100%, as in 'start fails 2%'" }
}

// `words` is the rest of the line from the word 'grace' on, and is empty if the line has none.
fn parse_grace(line: Int, words: [Str]) -> Span? {
  if words.is_empty() { return none }
  if words is ["grace", time] and spans.parse(time) is some(grace) { return grace }
  fail Mistake {
    line,
    message: "expected the line to end with one fixed time above zero, as in 'grace 7d'",
  }
}

fn parse_maintenance(line: Int, words: [Str]) -> Maintenance {
  plan_end = words.find("grace") else words.size
  grace = parse_grace(line, words[plan_end..])
  plan = words[..plan_end]
  if plan is ["every", time, "takes", ..] and spans.parse(time) is some(interval) {
    return Maintenance { interval, duration: parse_distribution(line, plan[3..]), grace }
  }

  fail Mistake { line, message: "expected a line such as 'maintenance every 180d takes 8h'" }
}

fn parse_priority(line: Int, words: [Str]) -> Priority {
  if words is [word] and word.parse_digits(10) is some(number) and 1 <= number <= 9 {
    return number
  }

  fail Mistake { line, message: "expected a priority from 1 to 9, as in 'priority 2'" }
}

fn check_not_repeated(line: Int, keyword: Str, was_given: Bool) {
  if was_given { fail Mistake { line, message: "'{keyword}' is given twice" } }
}

fn set_once<T>(line: Int, keyword: Str, edit setting: T?, take value: T) {
  check_not_repeated(line, keyword, setting is not none)
  setting = value
}

fn PartBlock.add_setting(edit self, line: Int, setting: Setting, words: [Str]) {
  if setting is :life | :repair | :maintenance { check_no_time_is_zero(line, words) }

  keyword = setting.name
  match setting {
    :life => set_once(line, keyword, edit @life, parse_distribution(line, words))
    :repair => set_once(line, keyword, edit @repair, parse_distribution(line, words))
    :start => set_once(line, keyword, edit @start_failure_chance, parse_start_failure(line, words))
    :maintenance => set_once(line, keyword, edit @maintenance, parse_maintenance(line, words))
    :priority => set_once(line, keyword, edit @priority, parse_priority(line, words))
  }
}

fn Draft.add_line(edit self, line: Int, keyword: Str, words: [Str]) {
  // Whatever words a line has, it's read or refused.
  claim never panics

  if Setting.from_name(keyword) is some(setting) {
    if not @is_in_block {
      fail Mistake { line, message: "'{keyword}' has to follow a 'part' line" }
    }

    @blocks[@blocks.size - 1].add_setting(line, setting, words)
    return
  }

  match keyword {
    "crews" => set_once(line, keyword, edit @crews, parse_crews(line, words))
    "interrupt" => {
      if words is not ["for", "outages"] {
        fail Mistake { line, message: "expected 'interrupt for outages'" }
      }

      check_not_repeated(line, keyword, @interrupts_for_outages)
      @interrupts_for_outages = true
    }
    "part" => {
      if words.is_empty() { fail Mistake { line, message: "expected the part's name" } }
      @blocks.push(PartBlock { line, names: words.map(word => checked_name(line, word)) })
    }
    "group" => {
      name = words.first() else fail Mistake { line, message: "expected the group's name" }
      @groups.push(parse_group(line, checked_name(line, name), words[1..]))
    }
    "system" => @groups.push(parse_group(line, system_name, words))
    else => fail Mistake {
      line,
      message: "expected crews, interrupt, part, life, repair, start, maintenance, priority, group or system, and not '{keyword}'",
    }
  }

  // Any line that isn't a setting ends the block above it.
  @is_in_block = keyword == "part"
}

fn PartBlock.part_named(self, name: Str) -> Part {
  Part {
    name,
    life: @life else fail Mistake { line: @line, message: "'{name}' has no 'life' line" },
    repair: @repair else fail Mistake { line: @line, message: "'{name}' has no 'repair' line" },
    start_failure_chance: @start_failure_chance else 0.0,
    maintenance: @maintenance,
    priority: @priority else default_priority,
  }
}

// A part that's always on duty is never started, so its chance of failing to start would be
// ignored. That most likely means that the word 'standby' was forgotten.
fn Draft.check_start_failures(self, structure: Structure) {
  is_on_duty = structure.parts_to_run(List.filled(structure.part_count, true))
  var first = 0
  for block in @blocks {
    end = first + block.names.size
    if block.start_failure_chance is not none and not is_on_duty[first..end].has(false) {
      fail Mistake {
        line: block.line,
        message: "'{block.names[0]}' never stands by, so it can't fail to start",
      }
    }

    first = end
  }
}

fn Draft.finish(self) -> Model {
  var parts = List<Part>(), names = List<NamedPart>()
  for block in @blocks {
    for name in block.names {
      parts.push(block.part_named(name))
      names.push(NamedPart { line: block.line, name })
    }
  }

  structure = linking.link(names, @groups)
  @check_start_failures(structure)
  crews = @crews else fail Mistake { message: "there's no line such as 'crews 1'" }
  Model {
    crews,
    interrupts_for_outages: @interrupts_for_outages,
    parts,
    structure,
    shared_standbys: linking.shared_standbys(names, @groups),
  }
}

// A list of names can end anywhere, so nothing else would notice if 'pump#1' or 'pump #1' were cut
// short by a comment.
fn check_comment_is_apart(line: Int, text: Str) {
  word = text.words().first_where(each => each.has('#')) else return
  if not word.trim_chars("#").is_empty() {
    fail Mistake {
      line,
      message: "a name can't have a #, as '{word}' does; to begin a comment, put a space on each side",
    }
  }
}

const line_ends = ascii_set("\r\n")

pub fn parse(text: Str) -> Model uses nothing {
  var draft = Draft {}
  for index, line in text.trim_prefix("\u{FEFF}").replace("\r\n", "\n").split_in(line_ends) {
    (statement, _comment) = line.cut('#')
    words = statement.words().list()
    keyword = words.first() else continue
    if keyword is "part" | "group" | "system" { check_comment_is_apart(index + 1, line) }
    draft.add_line(index + 1, keyword, words[1..])
  }

  draft.finish()
}
