import time { Date }
import ./terms { Terms }

pub fn date(text: Str) -> Date { Date.parse(text) else panic("that isn't a date") }

// Four years with a one-year wait, and 100 shares a month, from the last day of a long month.
pub fn standard() -> Terms { Terms { shares: 4800, start: date("2027-01-31") } }
