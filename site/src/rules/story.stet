// The sample life events that a grant's terms are tried against.

// Twenty years leaves room for the longest grant, paused by all the leave that a story can have.
pub const max_day = 7305
pub const max_leaves = 4
pub const max_leave_days = 730

pub type Day = Int where 0 <= it <= max_day
pub type LeaveDays = Int where 1 <= it <= max_leave_days

pub data Leave { from: Day, days: LeaveDays }

pub type Reason = resigns | let_go

// `day` is the last day of work.
pub data Departure { day: Day, reason: Reason }

// Leaves may be in any order. Those that overlap or touch count as one absence.
pub data Story { leaves: List<Leave> = [], sale: Day? = none, departure: Departure? = none }
  where leaves.size <= max_leaves

// All that the rules may know about one day.
pub data Happenings { is_on_leave: Bool, is_sale: Bool, departure: Reason? }

// The first day back at work.
pub fn Leave.back(self) -> Int { @from + @days }

pub fn Story.on(self, day: Int) -> Happenings {
  Happenings {
    is_on_leave: @leaves.any(leave => leave.from <= day < leave.back()),
    is_sale: @sale is some(sold) and sold == day,
    departure: if @departure is some(last) and last.day == day { last.reason } else { none },
  }
}

pub fn Story.last_day(self) -> Int {
  max(@leaves.map(leave => leave.back()).max() else 0, max(@sale else 0, @departure?.day else 0))
}
