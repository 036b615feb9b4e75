// Exact clock times, and the frames that they round to.
import time { Date, TimeOfDay }
import ./route { Frames }

pub type Rate = Decimal(6)
pub type FrameRate = Rate where it > 0, "has to be more than 0"

// A time, of which `second` make one second. That's far finer than LiveSplit's seven decimals,
// since other timers write its files with more.
pub type Time = i128
pub const second: Time = 1_000_000_000_000_000_000
const places = 18

// The clock that a run is raced on. Game time stops while the game loads.
pub type Timing = real | game

// LiveSplit counts tenths of a microsecond in an Int. Millions of its longest times fit in a Time.
const longest: Time = i128(Int.max_value()) * (second / 10_000_000)

// The nearest frame, with halves going up even if the time is negative.
pub spec fn rounded(time: Int, fps: FrameRate) -> Int {
  opaque

  claim (2 * result - 1) * frame_parts <= 2 * time * fps.units < (2 * result + 1) * frame_parts

  (top, bottom) = (2 * time * fps.units + frame_parts, 2 * frame_parts)
  if top % bottom < 0 { top / bottom - 1 } else { top / bottom }
}

pub spec fn is_exactly(time: Int, frames: Int, fps: FrameRate) -> Bool {
  time * fps.units == frames * frame_parts
}

// A Time multiplied by a rate's units, which are millionths, has this many for each frame.
const frame_parts: i128 = second * 1_000_000

pub fn nearest_frame(time: Time, fps: FrameRate) -> i128 {
  claim result == rounded(time, fps)

  halves = time.mul_div(i128(fps.units) * 2, frame_parts, :floor)
    else panic("a second has fewer half frames than it has parts")
  (halves + 1).floor_div(2)
}

// A time as it's given on the command line.
pub type Given = frames(Int) | on_clock(Time)

pub Given is Shown, FromText {
  misfit = "must be whole frames, or a time such as 9:10 or 1:02:03.5"

  fn text(self) -> Text {
    match self {
      :frames(frames) => "{frames}"
      :on_clock(time) => {
        (minutes, rest) = (time / (60 * second), time % (60 * second))
        ticks = Int(rest % second / (second / 10_000_000))
        "{minutes}:{Int(rest / second).zero_pad(2)}.{ticks.zero_pad(7)}"
      }
    }
  }

  fn read(text: Str) -> Given? {
    if not text.has(':') { return :frames(try text.to_int()) }
    if text.cut('.').1 is some(decimals) and decimals.size > 7 { return none }
    :on_clock(try parse_fields(text))
  }
}

// Returns none if the frames don't fit.
pub fn Given.in_frames(self, fps: FrameRate) -> Frames? {
  match self {
    :frames(frames) => Frames.of(frames)
    :on_clock(time) => Frames.of(nearest_frame(time, fps))
  }
}

// Reads `[-][d.]hh:mm:ss[.fraction]`, as LiveSplit writes it. Returns none if it's too large.
pub fn parse_span(text: Str) -> Time? {
  unsigned = text.trim_prefix("-")
  hours_at = try unsigned.find(':') - 2
  (days, rest) = (try unsigned.slice(0, hours_at), try unsigned.slice(hours_at, unsigned.size))
  if rest.count(":") != 2 { return none }

  day_count = if days.is_empty() { 0 } else { try (try days.strip_suffix(".")).parse_digits(10) }
  time = try parse_fields(rest, i128(day_count) * 24)
  if text.starts_with("-") { -time } else { time }
}

// Reads `MM/dd/yyyy HH:mm:ss`, and returns the time since 1970.
pub fn parse_date(text: Str) -> Time? {
  shape = text.bytes.map(byte => if byte.is_digit() { '0' } else { byte })
  if shape != "00/00/0000 00:00:00".bytes { return none }

  fields = text.split_in(separators).filter_map(field => field.to_int())
  [month, day, year, hours, minutes, seconds] = fields else panic("the shape has six numbers")
  date = try Date.of(year, month, day)
  time_of_day = try TimeOfDay.of(hours, minutes, seconds)
  second * date.at(time_of_day).seconds()
}

const separators = ascii_set("/ :")

// Reads `m:ss` or `h:mm:ss`, and any decimals. `carried` is added to the first field.
fn parse_fields(text: Str, carried: i128 = 0) -> Time? {
  (whole, decimals) = text.cut('.')
  fields = whole.split(':').list()
  if not 2 <= fields.size <= 3 { return none }

  var seconds = carried + try fields[0].parse_digits(10)
  for field in fields[1..] {
    number = try field.parse_digits(10)
    if field.size != 2 or number >= 60 { return none }
    seconds = seconds * 60 + number
  }

  time = try seconds.checked_mul(second)
  fraction = if decimals is some(digits) { try parse_fraction(digits) } else { 0 }
  if time <= longest - fraction { time + fraction } else { none }
}

fn parse_fraction(digits: Str) -> Time? {
  kept = digits.first_bytes(places)
  if digits[kept.size..].bytes.any(digit => digit != '0') { return none }
  i128(try kept.parse_digits(10)) * Int(10).pow(places - kept.size)
}
