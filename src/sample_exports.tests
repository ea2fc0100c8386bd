// Writes exports for the other modules' tests.

// The first class begins on line 4.
pub fn export(classes: [Text]) -> Text {
  """
    <?xml version="1.0" encoding="UTF-8"?>
    <ResultList xmlns="http://www.orienteering.org/datastandard/3.0" iofVersion="3.0">
    <Event><Name>Club night</Name></Event>
    {classes.join("")}</ResultList>

    """
}

// Each runner has a line of their own, after the class's.
pub fn class(name: Str, runners: [Text]) -> Text {
  "<ClassResult><Class><Name>{name}</Name></Class>\n{runners.join("")}</ClassResult>\n"
}

// `name` is the given name and the family name, and `rest` is the XML that follows the Person.
pub fn person(name: Str, rest: Str) -> Text {
  (given, family) = name.cut(' ')
  "<PersonResult><Person><Name><Family>{family else ""}</Family><Given>{given}</Given></Name>"
    + "</Person>{rest}</PersonResult>\n"
}

// Makes a relay team of these persons. `rest` is the XML that follows the team's name.
pub fn team(persons: [Text], rest: Str = "") -> Text {
  members = persons.join("").replace("PersonResult", "TeamMemberResult")
  "<TeamResult><Name>Team</Name>{rest}\n{members}</TeamResult>\n"
}

// `splits` is as in "31=200 32=- 33=740", with - for a Missing one. A blank finish has no Time.
pub fn outcome(splits: Str, finish: Str, status: Str = "OK", extra: Str = "") -> Text {
  time = if finish.is_empty() { "" } else { "<Time>{finish}</Time>" }
  split_times = splits.words().map(split => split_time(split)).join("")
  "<Result>{extra}{time}<Status>{status}</Status>{split_times}</Result>"
}

fn split_time(split: Str) -> Text {
  (code, time) = split.cut('=')
  control = "<ControlCode>{code}</ControlCode>"
  if time == "-" { return "<SplitTime status=\"Missing\">{control}</SplitTime>" }
  "<SplitTime>{control}{time.map(text => "<Time>{text}</Time>") else ""}</SplitTime>"
}

pub fn club(name: Str, short_name: Str) -> Text {
  "<Organisation><Name>{name}</Name><ShortName>{short_name}</ShortName></Organisation>"
}

pub fn start_time(clock: Str) -> Text { "<StartTime>2026-06-13T{clock}+03:00</StartTime>" }
