// The days that a slip covers.
part rules/periods

import time { Date }

// From the day after `since` through `on`. With no `since`, it's from the start of the book.
pub type Period { pub readonly since: Date?, pub readonly on: Date }
  claim @since is not some(last) or last <= @on

// The last settlement can't have come after this one.
pub data LateSince { since: Date, on: Date }

pub LateSince is Shown {
  fn text(self) -> Text { "the last settlement, on {@since}, is later than {@on}" }
}

// `since` is the last settlement's day. If it's the same as `on`, the period has no days.
pub fn Period.new(on: Date, since: Date? = none) -> Period fails LateSince {
  claim fails == (since is some(last) and on < last)
  claim if succeeds { result.since == since and result.on == on }

  if since is some(last) and on < last { fail LateSince { since: last, on } }
  Period { since, on }
}

pub fn Period.has(self, day: Date) -> Bool {
  claim result != (@on < day or (@since is some(last) and day <= last))

  (@since is not some(last) or last < day) and day <= @on
}
