// The court's morning, which is a run of half-hour slots, and when its interpreters are there.

pub const slot_minutes = 30
pub const slots_per_hour = 2
const minutes_per_day = 24 * 60
pub const slots_per_day = minutes_per_day / slot_minutes

// A time of day, in minutes since midnight.
pub type Minute = Int where 0 <= it < minutes_per_day

// A slot's position in the morning, from 0.
pub type Slot = Int where 0 <= it < minutes_per_day / slot_minutes

pub type Capacity = u32 where it >= 1

// When the interpreter of one language is available.
pub data Hours { language: Text, start: Minute, end: Minute } where start < end

// `capacity` is the number of hearings that one slot holds. `hours` is sorted by language, and a
// language that isn't in it is available all morning.
pub data Morning { start: Minute, slot_count: Slot, capacity: Capacity, hours: List<Hours> = [] }
  where slot_count >= 1 and start + slot_count * slot_minutes < minutes_per_day

pub const usual_morning = Morning { start: 9 * 60, slot_count: 6, capacity: 4 }

// Returns none unless the time from `start` to `end` is one or more whole slots.
pub fn Morning.between(start: Minute, end: Minute, capacity: Capacity) -> Morning? {
  claim (result is not none) == (start < end and (end - start) % 30 == 0)
  claim if result is some(morning) {
    morning.start == start
      and morning.start + 30 * morning.slot_count == end
      and morning.end() == end
      and morning.capacity == capacity
  }

  if end <= start or (end - start) % slot_minutes != 0 { return none }
  Morning { start, slot_count: (end - start) / slot_minutes, capacity }
}

pub fn Morning.start_of(self, slot: Slot) -> Int { @start + slot * slot_minutes }
pub fn Morning.end_of(self, slot: Slot) -> Int { @start_of(slot) + slot_minutes }
pub fn Morning.end(self) -> Int { @start_of(@slot_count) }

// Returns how many hearings a run of slots holds.
pub fn Morning.room_in(self, first: Slot, last: Slot) -> Int { Int(@capacity) * (last + 1 - first) }

// Returns none if the morning would end at midnight or later. The interpreters' hours don't move.
pub fn Morning.later_by(self, minutes: Size) -> Morning? {
  claim (result is not none) == (@start + 30 * @slot_count + minutes <= 23 * 60 + 59)
  claim if result is some(later) { later == Morning { ..self, start: @start + minutes } }

  if @end() + minutes >= minutes_per_day { return none }
  Morning { ..self, start: @start + minutes }
}

pub fn Morning.hours_of(self, language: Str) -> Hours? {
  claim (result is none) == @hours.all(hours => hours.language != language)
  claim if result is some(hours) { @hours.has(hours) and hours.language == language }

  @hours.first_where(hours => hours.language == language)
}

// Whether `after` gives one language just these hours, and the other languages what they had.
pub spec fn are_hours_set(before: [Hours], after: [Hours], language: Str, given: Hours?) -> Bool {
  every hours: Hours {
    after.has(hours) == (given == hours or (hours.language != language and before.has(hours)))
  }
}

// Replaces a language's hours. With none, its interpreter is available all morning.
pub fn Morning.set_hours(edit self, language: Str, hours: Hours?) {
  claim self == Morning { ..old self, hours: @hours }
  claim are_hours_set(old @hours, @hours, language, hours)

  @hours.retain(other => other.language != language)
  if hours is some(given) { @hours.push(given) }
  @hours.sort_by(each => each.language[..])
}

pub fn Morning.slot_starting(self, time: Minute) -> Slot? {
  claim every slot: Slot {
    (result == slot) == (slot < @slot_count and @start + 30 * slot == time)
  }

  for slot in 0..@slot_count {
    if @start_of(slot) == time { return slot }
  }

  none
}

// Returns the slot that takes the place of one in an `earlier` morning, once that's been delayed by
// some minutes, or none if it's gone.
pub fn Morning.slot_replacing(self, earlier: Morning, delay: Minute, slot: Slot) -> Slot? {
  // It's just that much later, unless such times fall between the new ones.
  claim every now: Slot {
    (result == now)
      == (now < @slot_count
        and if (@start - earlier.start - delay) % 30 == 0 {
          @start + 30 * now == earlier.start + 30 * slot + delay
        } else {
          now == slot
        })
  }

  shift = earlier.start + delay - @start
  now = if shift % slot_minutes == 0 { slot + shift / slot_minutes } else { slot }
  if 0 <= now < @slot_count { now } else { none }
}

// Reads a time on the 24-hour clock, such as 9:30 or 13:00.
pub fn parse_time(text: Str) -> Minute? {
  (hour_digits, some(minute_digits)) = text.cut(':') else return none
  if hour_digits.size > 2 or minute_digits.size != 2 { return none }
  hour = try hour_digits.parse_digits(10)
  minute = try minute_digits.parse_digits(10)
  if hour >= 24 or minute >= 60 { return none }
  Minute.of(hour * 60 + minute)
}

// An interpreter's last hour can run past midnight, where the clock starts again.
pub fn format_time(minutes: Int) -> Text {
  "{(minutes / 60 % 24).zero_pad(2)}:{(minutes % 60).zero_pad(2)}"
}

pub fn format_period(start: Int, end: Int) -> Text { "{format_time(start)}-{format_time(end)}" }

pub fn Hours.period(self) -> Text { format_period(@start, @end) }

pub fn Morning.slot_name(self, slot: Slot) -> Text { format_period(@start_of(slot), @end_of(slot)) }
