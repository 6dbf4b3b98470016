import ./spans { hour }
import ./structure { Group }

// Other modules' tests write a model on a few lines, with ; for a line break.
pub fn parse_lines(lines: [Str]) -> Model { parse(lines.join("\n").replace(";", "\n")) }

const sample = """
  # Two pumps behind one valve
  crews 2
  system needs all of valve pumps

  part left right  # They're alike.
    life weibull shape 2 scale 9000h
    repair 8h

  part valve
    repair uniform 1h to 2h
    life exponential mean 50000h

  group pumps needs any of left right
  """

fn mistake(text: Str) -> Text {
  _ = parse(text) catch e { return "{e.line else 0}: {e.message}" }
  "none"
}

// The mistake in the sample, once one piece of it has been replaced.
fn mistake_with(piece: Str, replacement: Str) -> Text {
  mistake(sample.replace(piece, replacement))
}

test "a model is read" {
  model = parse(sample)
  expect model.crews == 2
  expect model.parts.map(part => part.name) == ["left", "right", "valve"]
  expect model.parts[1].life == :weibull(2.0, 9000 * hour)
  expect model.parts[1].repair == :fixed(8 * hour)
  expect model.parts[2].life == :exponential(50000 * hour)
  expect model.structure.groups
    == [Group { need: 1, members: [0, 1] }, Group { need: 2, members: [2, 3] }]
}

test "a file from Windows is read the same" {
  expect parse("\u{FEFF}" + sample.replace("\n", "\r\n")) == parse(sample)
  expect mistake(sample.replace("8h", "8").replace("\n", "\r\n")).starts_with("7: ")
}

test "a group needs a number of members that it has" {
  expect parse(sample.replace("any", "2")).structure.groups[0].need == 2
  expect mistake_with("any", each("0", "3", "-1", "most", "standby"))
    == "13: this group can need all, any or from 1 to 2"
  expect mistake_with(each("needs any", "of left right"), "of")
    == "13: expected 'needs all of', 'needs any of' or 'needs 2 of', and members"
}

test "names are words in any language" {
  expect mistake_with("valve", "Rückschlag-2.1") == "none"
  expect mistake_with("part left", "part left,")
    == "5: 'left,' isn't a name, which has letters, digits, _, - and ."
  expect mistake_with("part valve", "part system") == "9: 'system' can't be used as a name"
  expect mistake_with("part valve", "part") == "9: expected the part's name"
  expect mistake("group") == "1: expected the group's name"
}

test "a setting is given once, below its part" {
  expect mistake_with("repair 8h", "") == "5: 'left' has no 'repair' line"
  expect mistake_with("life exp", "# life exp") == "9: 'valve' has no 'life' line"
  expect mistake_with("repair 8h", "life 8h") == "7: 'life' is given twice"
  expect mistake(sample + "\nrepair 1h") == "14: 'repair' has to follow a 'part' line"
  expect mistake_with("repair 8h", "repair 8").starts_with("7: expected a time such as 8h, ")
  expect mistake_with("repair 8h", "mend 8h").ends_with("and not 'mend'")
}

test "no setting silently replaces an earlier one" {
  setting =
    each("life 1h", "repair 1h", "start fails 1%", "maintenance every 2d takes 1h", "priority 5")
  expect mistake("part a\n{setting}\n{setting}") == "3: '{setting.cut(' ').0}' is given twice"
}

test "any other kind of line ends a part's settings" {
  other =
    each("crews 1", "interrupt for outages", "group g needs all of a", "system needs all of a")
  expect mistake("part a\n{other}\nlife 1h") == "3: 'life' has to follow a 'part' line"
}

test "of a setting's mistakes, its place is named first, then a zero, its form and a repeat" {
  expect mistake("life 0h 1") == "1: 'life' has to follow a 'part' line"
  expect mistake("part a\nlife 1h\nlife 0h 1").starts_with("3: the time must be above zero")
  expect mistake("part a\nlife 1h\nlife 1h 1").starts_with("3: expected a time such as 8h, ")
  expect mistake("part a\npriority 0h").starts_with("2: expected a priority ")
  expect mistake("part a\nstart fails 0h").starts_with("2: expected a chance ")
}

test "the crews are given once" {
  expect mistake_with("crews 2", "") == "0: there's no line such as 'crews 1'"
  expect mistake(sample + "\ncrews 1") == "14: 'crews' is given twice"
  expect mistake_with("crews 2", each("crews", "crews 0", "crews 1.5", "crews 1 2"))
    == "2: expected a number of crews, which is 1 or more"
}

test "a damaged file is read or refused, and never crashes the parser" (position: u16, byte: u8?) {
  var damaged = copy sample.bytes
  index = Int(position) % damaged.size
  if byte is some(other) { damaged[index] = other } else { damaged.truncate(index) }
  _ = mistake(damaged.utf8_lossy())
}

// The sample, with the right pump on standby.
fn with_standby(setting: Str) -> Text {
  sample
    .replace("of left right", "of left standby right")
    .replace("repair 8h", "repair 8h\n{setting}")
}

test "the members after 'standby' stand in for the others" {
  model = parse(with_standby("start fails 2.5%").replace("any", each("any", "all", "1")))
  expect model.structure.groups[0] == Group { need: 1, members: [0, 1], standby_count: 1 }
  expect model.parts.map(part => part.start_failure_chance) == [0.025, 0.025, 0.0]
  expect mistake_with("any of left", "2 of left standby")
    == "13: this group can need all, any or from 1 to 1"
}

test "'standby' comes once, between members" {
  expect mistake_with("of left right", each("of standby left right", "of left right standby"))
    == "13: expected members both before and after 'standby'"
  expect mistake_with("of left right", "of left standby right standby valve")
    == "13: 'standby' can't be used as a name"
}

test "a chance of failing to start is a percentage, on a part that may be started" {
  expect mistake(
    with_standby(each("start fails 0.02", "start fails 101%", "start fails -1%", "start 2%"))
  ) == "8: expected a chance from 0% to 100%, as in 'start fails 2%'"
  expect mistake_with("repair 8h", "repair 8h\nstart fails 2%")
    == "5: 'left' never stands by, so it can't fail to start"
}

test "a chance of failing to start runs from 0% to 100%, and no further" {
  expect parse(with_standby("start fails 0%")).parts[1].start_failure_chance == 0.0
  expect parse(with_standby("start fails 100%")).parts[1].start_failure_chance == 1.0
  expect mistake(with_standby("start fails 100.01%")).starts_with("8: expected a chance ")
}

test "maintenance has an interval and a duration" {
  model =
    parse(sample.replace("repair 8h", "repair 8h\nmaintenance every 2d takes uniform 1h to 2h"))
  expect model.parts[0].maintenance
    == Maintenance { interval: 48 * hour, duration: :uniform(hour, 2 * hour) }
  expect model.parts[2].maintenance is none
  expect mistake_with("repair 8h", each("maintenance every 2d", "maintenance every 2 takes 1h"))
    == "7: expected a line such as 'maintenance every 180d takes 8h'"
}

test "maintenance may end with a grace, whatever form its duration has" {
  duration = each("1h", "uniform 1h to 2h", "lognormal median 1h sigma 0.5")
  text = sample.replace("repair 8h", "repair 8h\nmaintenance every 2d takes {duration}")
  plan = parse(text).parts[1].maintenance else panic("it has a plan")
  expect plan.grace is none
  expect parse(text.replace("takes {duration}", "takes {duration} grace 1.5d")).parts[1].maintenance
    == Maintenance { ..plan, grace: 36 * hour }
}

test "a grace is one fixed time above zero, at the end of its line" {
  refusal = "7: expected the line to end with one fixed time above zero, as in 'grace 7d'"
  wrong = each(
    "",
    "7",
    "7 d",
    "-1d",
    "1e9y",
    "7d 8d",
    "7d grace 7d",
    "uniform 2d to 5d",
    "exponential mean 7d",
  )
  expect mistake_with("repair 8h", "maintenance every 2d takes 1h grace {wrong}") == refusal
  expect mistake_with("repair 8h", "maintenance every 2d grace 7d takes 1h") == refusal
}

test "a grace doesn't stand in for the rest of the line, or on a line of its own" {
  expect mistake_with("repair 8h", "maintenance every 2d takes grace 7d")
    .starts_with("7: expected a time such as 8h, ")
  expect mistake_with("repair 8h", "maintenance grace 7d").starts_with("7: expected a line such as")
  expect mistake_with("repair 8h", "grace 7d").ends_with("and not 'grace'")
}

test "a priority is for all the parts on its part line, and is 5 if it isn't given" {
  priority = each(1..=9)
  model = parse(sample.replace("repair 8h", "repair 8h\npriority {priority}"))
  expect model.parts.map(part => part.priority) == [priority, priority, 5]
}

test "a priority is one whole number from 1 to 9, below a part" {
  wrong = each("", "0", "10", "-1", "+1", "1.5", "2.0", "high", "1 2", "99999999999999999999")
  expect mistake_with("repair 8h", "repair 8h\npriority {wrong}")
    == "8: expected a priority from 1 to 9, as in 'priority 2'"
  expect mistake("priority 1") == "1: 'priority' has to follow a 'part' line"
  expect mistake(sample + "\npriority 1") == "14: 'priority' has to follow a 'part' line"
}

test "'interrupt for outages' has one form, and is given at most once" {
  line = "interrupt for outages"
  expect not parse(sample).interrupts_for_outages
  expect parse(each("{line}\n{sample}", "{sample}\n{line}")).interrupts_for_outages
  expect mistake("{line}\n{sample}\n{line}") == "15: 'interrupt' is given twice"
  wrong = each("", "for", "outages", "for outage", "for Outages", "on outages", "for outages too")
  expect mistake("{sample}\ninterrupt {wrong}") == "14: expected 'interrupt for outages'"
}

test "a part may still be named priority, interrupt or grace" {
  expect mistake_with("valve", each("priority", "interrupt", "grace")) == "none"
}

// Damage to single bytes hardly ever puts a keyword where it doesn't belong.
test "any word in place of any other is read, or refused for a line that the file has" {
  text = with_standby(
    "start fails 2%\nmaintenance every 2d takes 1h grace 1d\npriority 2\ninterrupt for outages"
  )
  lines = text.lines().map(line => line.words().list())
  for at, words in lines {
    for position in 0..words.size {
      for other in Set.of(text.words().list()) {
        var changed = copy lines
        changed[at][position] = other
        _ = parse(changed.map(line => line.join(" ")).join("\n")) catch e {
          expect e.line is none or (e.line is some(line) and 1 <= line <= lines.size)
        }
      }
    }
  }
}

test "numbered pumps aren't taken for one pump and a comment" {
  text = "crews 1\npart pump#1 pump#2\nlife 1y\nrepair 1h\nsystem needs any of pump#1 pump#2"
  expect mistake(text)
    == "2: a name can't have a #, as 'pump#1' does; to begin a comment, put a space on each side"
}

test "a model is refused or has all the parts that it names, whatever symbols are in the names" {
  symbol = Char(u8(each(33..127)))
  names = each("p{symbol}1 p{symbol}2", "p {symbol}1 {symbol}2", "p{symbol} q", "p q{symbol}r")
  model = parse("crews 1\npart {names}\nlife 1y\nrepair 1h\nsystem needs any of {names}") catch _ {
    return
  }

  expect model.parts.map(part => part.name).join(" ") == names
  expect model.structure.groups[0].members.size == model.parts.size
}

test "a comment changes nothing, and hides no other line, however its line ends" {
  text = with_standby("start fails 2%\nmaintenance every 2d takes 1h")
  commented = each(0..text.lines().size)
  ending = each(" #", " # part #1", "\t## life 1h") + each("\n", "\r\n", "\r")
  var changed = ""
  for at, line in text.lines() {
    changed += line + if at == commented { ending } else { "\n" }
  }

  expect parse(changed) == parse(text)
}

test "only a line that has names needs spaces around its comment's #" {
  expect parse(sample.replace("8h", "8h#1 in the manual").replace("# Two", "#Two")) == parse(sample)
  expect mistake_with("of left right", "of left right #2").starts_with("13: a name can't have a #")
  expect mistake_with("valve pumps", "valve pumps#2").starts_with("3: a name can't have a #")
}

// Each form of each setting that has a time, with a T for every time in it.
fn timed_settings() -> List<Text> {
  forms = [
    "T",
    "uniform T to T",
    "exponential mean T",
    "weibull shape 2 scale T",
    "lognormal median T sigma 1",
  ]
  forms.flat_map(form => [
    "life {form}",
    "repair {form}",
    "maintenance every T takes {form}",
    "maintenance every T takes {form} grace T",
  ])
}

test "wherever a time is zero or rounds to zero, the refusal says so, and on which line" {
  zero = each("0s", "0min", "0.0h", "-0d", "0e9w", "1e-400y", "0.00049s", "-0.0001s", "1e-11y")
  for setting in timed_settings() {
    words: List<Text> = setting.words().map(word => copy word)
    for at, word in words {
      if word != "T" { continue }
      var changed = copy words
      changed[at] = zero
      expect mistake("part a\n\n{changed.join(" ").replace("T", "1h")}")
        == "3: the time must be above zero, but '{zero}' is zero to the nearest millisecond"
    }
  }
}

test "nothing else is taken for a time of zero" {
  for setting in timed_settings() {
    expect mistake("part a\n{setting.replace("T", "0.0005s")}").starts_with("1: 'a' has no ")
  }

  wrong = each("weibull shape 0 scale 1h", "lognormal median 1h sigma 0", "-1h", "1e99y", "0", "0m")
  expect mistake_with("repair 8h", "repair {wrong}").starts_with("7: expected a time such as 8h, ")
  expect mistake_with("valve", "0h") == "none"
}
