// The sample life events that a grant's terms are tried against.

// Twenty years leaves room for the longest grant, paused by all the leave that a story can have.
pub const max_day = 7305
pub const max_leaves = 4
pub const max_leave_days = 730

pub type Day = Int where 0 <= it <= max_day
pub type LeaveDays = Int where 1 <= it <= max_leave_days

pub data Leave { from: Day, days: LeaveDays }

pub type Reason = resigns | let_go

// `day` is the last day of work.
pub data Departure { day: Day, reason: Reason }

// Leaves may be in any order. Those that overlap or touch count as one absence.
pub data Story { leaves: List<Leave> = [], sale: Day? = none, departure: Departure? = none }
  where leaves.size <= max_leaves

// All that the rules may know about one day.
pub data Happenings { is_on_leave: Bool, is_sale: Bool, departure: Reason? }

// The first day back at work.
pub fn Leave.back(self) -> Int { @from + @days }

pub fn Story.on(self, day: Int) -> Happenings {
  Happenings {
    is_on_leave: @leaves.any(leave => leave.from <= day < leave.back()),
    is_sale: @sale is some(sold) and sold == day,
    departure: if @departure is some(last) and last.day == day { last.reason } else { none },
  }
}

pub fn Story.last_day(self) -> Int {
  max(@leaves.map(leave => leave.back()).max() else 0, max(@sale else 0, @departure?.day else 0))
}

// A date in a story that can be moved. A leave is known by its position in the list.
pub type Grip = leave(Size) | leave_end(Size) | sale | departure

// One grip for each event.
pub fn Story.events(self) -> List<Grip> {
  var grips = List.filled_by(@leaves.size, i => Grip.leave(i))
  if @sale is not none { grips.push(:sale) }
  if @departure is not none { grips.push(:departure) }
  grips
}

// Returns none if the story has no such event.
pub fn Story.day_of(self, grip: Grip) -> Int? {
  match grip {
    :leave(i) => Int(try @leaves.get(i)?.from)
    :leave_end(i) => @leaves.get(i)?.back()
    :sale => Int(try @sale)
    :departure => Int(try @departure?.day)
  }
}

// Moves a date as near to `day` as it can go. Moving a leave keeps its length, and moving its end
// keeps its start.
pub fn Story.moved(self, grip: Grip, day: Int) -> Story {
  var story = self
  if @day_of(grip) is none { return story }
  allowed = day.clamp(0, max_day)
  match grip {
    :leave(i) => story.leaves[i].from = allowed
    :leave_end(i) => story.leaves[i].days = (day - @leaves[i].from).clamp(1, max_leave_days)
    :sale => story.sale = allowed
    :departure => if edit story.departure is some(departure) { departure.day = allowed }
  }

  story
}
