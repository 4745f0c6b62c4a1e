// The sample life events that a grant's terms are tried against.

// Twenty years leaves room for the longest grant, paused by all the leave that a story can have.
pub const max_day = 7305
pub const max_leaves = 4
pub const max_leave_days = 730
pub const latest_day_back = max_day + max_leave_days

pub type Day = Int where 0 <= it <= max_day
pub type LeaveDays = Int where 1 <= it <= max_leave_days

pub data Leave { from: Day, days: LeaveDays }

pub type Reason = resigns | for_cause | let_go | retires | death_or_disability

// `day` is the last day of work.
pub data Departure { day: Day, reason: Reason }

// Leaves may be in any order. Those that overlap or touch count as one absence.
pub data Story { leaves: List<Leave> = [], sale: Day? = none, departure: Departure? = none }
  where leaves.size <= max_leaves

// All that the rules may know about one day. They know how long a leave is once it has begun.
pub data Happenings { is_on_leave: Bool, days_ahead: Size, is_sale: Bool, departure: Reason? }

// The first day back at work.
pub fn Leave.back(self) -> Int { @from + @days }

// Whether two leaves overlap or touch.
pub fn Leave.meets(self, other: Leave) -> Bool { other.from <= @back() and @from <= other.back() }

// Whether this day is after the last day of work.
pub fn Story.has_left(self, day: Int) -> Bool { @departure is some(last) and last.day < day }

// How many more days after this one are taken by the leaves that have begun.
fn Story.days_ahead(self, day: Int) -> Size {
  claim every leave in @leaves {
    leave.from > day or leave.from + leave.days - 1 <= day + result
  }

  claim result == 0 or any leave in @leaves {
    leave.from <= day and leave.from + leave.days - 1 == day + result
  }

  var days: Size = 0
  for leave in @leaves {
    if leave.from <= day < leave.back() { days = max(days, leave.back() - day - 1) }
  }

  days
}

pub fn Story.on(self, day: Int) -> Happenings {
  Happenings {
    is_on_leave: not @has_left(day) and @leaves.any(leave => leave.from <= day < leave.back()),
    days_ahead: @days_ahead(day),
    is_sale: @sale is some(sold) and sold == day,
    departure: if @departure is some(last) and last.day == day { last.reason } else { none },
  }
}

// The day of the latest event, which may be a leave's first day back.
pub fn Story.latest_event_day(self) -> Int {
  claim 0 <= result <= latest_day_back
  claim every leave in @leaves { leave.from + leave.days <= result }
  claim (@sale else 0) <= result and (@departure?.day else 0) <= result

  max(@leaves.map(leave => leave.back()).max() else 0, max(@sale else 0, @departure?.day else 0))
}

// A date in a story that can be moved. A leave is known by its position in the list.
pub type Grip = leave(Size) | leave_end(Size) | sale | departure

pub type Kind = leave | sale | departure

pub fn Grip.kind(self) -> Kind {
  match self {
    :leave(_) | :leave_end(_) => :leave
    :sale => :sale
    :departure => :departure
  }
}

// One grip for each event.
pub fn Story.events(self) -> List<Grip> {
  var grips = List.filled_by(@leaves.size, i => Grip.leave(i))
  if @sale is not none { grips.push(:sale) }
  if @departure is not none { grips.push(:departure) }
  grips
}

// Returns none if the story has no such event.
pub fn Story.day_of(self, grip: Grip) -> Int? {
  match grip {
    :leave(i) => Int(try @leaves.get(i)?.from)
    :leave_end(i) => @leaves.get(i)?.back()
    :sale => Int(try @sale)
    :departure => Int(try @departure?.day)
  }
}

// Moves a date as near to `day` as it can go. Moving a leave keeps its length, and moving its end
// keeps its start.
pub fn Story.moved(self, grip: Grip, day: Int) -> Story {
  var story = self
  if @day_of(grip) is none { return story }
  allowed = day.clamp(0, max_day)
  match grip {
    :leave(i) => story.leaves[i].from = allowed
    :leave_end(i) => story.leaves[i].days = (max(day, 0) - @leaves[i].from).clamp(1, max_leave_days)
    :sale => story.sale = allowed
    :departure => if edit story.departure is some(departure) { departure.day = allowed }
  }

  story
}

pub fn Story.without(self, grip: Grip) -> Story {
  var story = self
  match grip {
    :leave(i) | :leave_end(i) => if i < @leaves.size { _ = story.leaves.remove(i) }
    :sale => story.sale = none
    :departure => story.departure = none
  }

  story
}

pub fn Story.has_room_for(self, kind: Kind) -> Bool {
  match kind {
    :leave => @leaves.size < max_leaves
    :sale => @sale is none
    :departure => @departure is none
  }
}

// Adds an event partway through a grant of this many days. Leave comes before a sale, and a sale
// before a departure, so that each has something to do.
pub fn Story.with_new(self, kind: Kind, grant_days: Day) -> Story {
  var story = self
  if not @has_room_for(kind) { return story }
  match kind {
    :leave => story.leaves.push(@next_leave(grant_days * (@leaves.size + 1) / 7))
    :sale => story.sale = grant_days * 3 / 5
    :departure => story.departure = Departure { day: grant_days * 3 / 4, reason: :resigns }
  }

  story
}

// A leave that starts on `wanted`, or a month after the others if that's later. Where that would be
// too late, it takes the latest place in which it meets none of them.
fn Story.next_leave(self, wanted: Day) -> Leave {
  claim if @leaves.all(other => other.from + other.days < max_day) {
    every other in @leaves { result.from > other.from + other.days }
  }

  after_the_others = @leaves.map(other => other.back() + 30).max() else 0
  var leave = Leave { from: min(max(wanted, after_the_others), max_day), days: 90 }
  while leave.from > 0 and @leaves.any(other => other.meets(leave)) { leave.from -= 1 }
  leave
}
