// The races that the tests of several subjects share.
import /src/sample_exports { class, club, export, outcome, person, start_time }

// Aino and Lumi make a mistake, Veikko and Ilmari miss punches, and Sanni gives up.
pub const race = """
  Long,start,31,32,33,34,finish
  Aino,10:00,1:40,5:00,12:00,15:20,17:00
  Eero,10:10,1:20,4:00,8:00,10:40,12:00
  Helmi,10:20,2:05,6:15,12:30,16:40,18:45
  Onni,10:30,1:40,5:00,10:00,13:20,15:00
  Veikko,10:40,1:40,-,11:00,14:20,16:00
  Sanni,10:50,1:40,5:00,10:00,20:00,-
  Ilmari,11:00,-,-,-,-,20:00
  Short,start,31,32,33,50,finish
  Lumi,11:10,1:40,5:30,10:30,11:00,12:00
  """

// Three runners with no mistakes. The middle one is the typical finisher.
pub const trio = """
  A,start,31,32,33,100,finish
  A1,,2:40,6:40,9:52,12:32,13:04
  A2,,3:20,8:20,12:20,15:40,16:20
  A3,,4:10,10:25,15:25,19:35,20:25
  """

pub const pyrinto = club("Tampereen Pyrintö", "TP")
pub const rasti = club("Kalevan Rasti", "KR")

// The trio's times, as in an export.
pub const quick = "31=160 32=400 33=592 100=752"
pub const typical = "31=200 32=500 33=740 100=940"
pub const slow = "31=250 32=625 33=925 100=1175"

pub fn exported_trio() -> List<Text> {
  [
    person("Aino Aho", pyrinto + outcome(quick, "784")),
    person("Eero Mäki", pyrinto + outcome(typical, "980")),
    person("Helmi Oja", pyrinto + outcome(slow, "1225")),
  ]
}

pub fn two_clubs() -> Text {
  sanni = outcome("31=200 32=500 33=860 100=1060", "1100", extra: start_time("18:00:10"))
  export([
    class("H21", [
      person("Aino Aho", pyrinto + outcome(quick, "784")),
      person("Eero Mäki", pyrinto + outcome(typical, "980", extra: start_time("18:00:00"))),
      person("Helmi Oja", pyrinto + outcome(slow, "1225")),
      person("Onni Salo", rasti + outcome("31=160 32=400 33=- 100=752", "784", "Disqualified")),
      person("Sanni Laine", rasti + sanni),
      person("Lumi Koski", rasti + outcome("31=200 32=500 33=740 100=-", "899", "MissingPunch")),
    ]),
    class("H60", [person("Väinö Niemi", pyrinto + outcome(slow, "1225"))]),
  ])
}

// Five runners on one course. Aino loses time from 32 to 33, and Onni from 31 to 32.
pub const quintet = """
  Long,start,31,32,33,34,finish
  Aino Virtanen,18:00:00,1:40,5:00,12:00,17:00,17:40
  Eero Korhonen,18:02:00,1:50,5:30,8:15,13:45,14:29
  Sanni Laine,18:05:00,2:00,6:00,9:00,15:00,15:48
  Onni Nieminen,18:10:00,2:10,8:30,11:45,18:15,19:07
  Helmi Koski,18:15:00,2:20,7:00,10:30,17:30,18:26
  """

// The same race, in which Eero is disqualified and Helmi is in another club.
pub fn exported_quintet() -> Text {
  runners = [
    ("Aino Virtanen", rasti, "18:00:00", "31=100 32=300 33=720 34=1020", "1060", "OK"),
    ("Eero Korhonen", rasti, "18:02:00", "31=110 32=330 33=495 34=825", "869", "Disqualified"),
    ("Sanni Laine", rasti, "18:05:00", "31=120 32=360 33=540 34=900", "948", "OK"),
    ("Onni Nieminen", rasti, "18:10:00", "31=130 32=510 33=705 34=1095", "1147", "OK"),
    ("Helmi Koski", pyrinto, "18:15:00", "31=140 32=420 33=630 34=1050", "1106", "OK"),
  ].map(((name, organisation, start, splits, finish, status)) => {
    person(name, organisation + outcome(splits, finish, status, start_time(start)))
  })

  export([class("Long", runners)])
}

// Repeats a row or a sheet for five runners, with each one's number in place of the #.
pub fn five(text: Str, separator: Str = "\n") -> Text {
  List.filled_by(5, index => text.replace("#", "{index + 1}")).join(separator)
}
