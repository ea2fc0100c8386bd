// Reads and writes times as they appear in orienteering results.

pub const seconds_per_day = 24 * 60 * 60

// A length of time. The limit is over a century, and is only there so that sums can't overflow.
pub type Seconds = Int where 0 <= it <= 4_000_000_000

// Seconds since midnight.
pub type TimeOfDay = Int where 0 <= it < seconds_per_day

// Reads "M:SS" or "H:MM:SS". The minutes of the first form may pass 59.
pub fn parse_elapsed(text: Str) -> Seconds? {
  match try fields(text) {
    [minutes, seconds] => Seconds.of(minutes * 60 + seconds)
    [hours, minutes, seconds] => Seconds.of(hours * 3600 + minutes * 60 + seconds)
    else => none
  }
}

// Reads "H:MM" or "H:MM:SS" on a 24-hour clock.
pub fn parse_time_of_day(text: Str) -> TimeOfDay? {
  match try fields(text) {
    [hours, minutes] => TimeOfDay.of(hours * 3600 + minutes * 60)
    [hours, minutes, seconds] => TimeOfDay.of(hours * 3600 + minutes * 60 + seconds)
    else => none
  }
}

// Returns the numbers between the colons, or between the dots that Finnish results use. A mix is
// refused, since "2:10.25" has a fraction of a second and isn't two hours.
fn fields(text: Str) -> List<Seconds>? {
  separator: u8 = if text.has(':') { ':' } else { '.' }
  var numbers = List<Seconds>()
  for field in text.split(separator) {
    number = try Seconds.of(try field.parse_digits(10))
    if not numbers.is_empty() and (field.size != 2 or number >= 60) { return none }
    numbers.push(number)
  }

  numbers
}

pub fn format(time: Seconds) -> Text {
  minutes = time / 60
  seconds = (time % 60).zero_pad(2)
  if minutes < 60 { return "{minutes}:{seconds}" }
  "{minutes / 60}:{(minutes % 60).zero_pad(2)}:{seconds}"
}
