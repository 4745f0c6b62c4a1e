// Everything that someone sets up on the page.
must not panic

import codec
import json { Json }
import time { Date }
import ./story { Departure, Leave, Story }
import ./terms { Terms }

pub data Design { terms: Terms, story: Story = Story {} }
pub Design is Json

// What a first visit shows. It starts on January 31, so that the short months can be seen, and
// has one event of each kind.
pub fn sample(year: Int) -> Design {
  start = Date.of(year.clamp(terms.first_start.year, terms.last_start.year), 1, 31) else never
  Design {
    terms: Terms { shares: 12_000, start, let_go_percent: 50 },
    story: Story {
      leaves: [Leave { from: 500, days: 120 }],
      sale: 880,
      departure: Departure { day: 1100, reason: :let_go },
    },
  }
}

// A design as text that's safe to put in a link.
pub fn Design.to_code(self) -> Text { codec.base64_url(json.encode(self)) }

// Returns none if the code is cut short or can't be read, or holds a design that breaks any limit.
// It has no checksum, so a changed character can give another design.
pub fn from_code(code: Str) -> Design? {
  bytes = try codec.from_base64_exact(code, codec.base64_url_safe)
  json.try_decode<Design>(try bytes.utf8())
}
