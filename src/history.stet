// What an episode's recalls have earned it.
import json { Json }
import ./policy { GraceDays }

pub const day = 24h

type Positive = Int where it >= 1

// The grace period is saved, and not worked out from `recalls`, so that a change of policy can't
// shorten one that was promised.
pub data History is Json { recalls: Positive, grace_days: Positive, recalled_at: Moment }

pub fn History.grace_ends(self) -> Moment { @recalled_at + day * @grace_days }

pub fn after_recall(before: History?, now: Moment, added_days: GraceDays) -> History {
  // Each recall counts, and makes the grace period longer.
  claim result.recalls == (before?.recalls else 0) + 1
  claim result.grace_days == (before?.grace_days else 0) + added_days

  // The editor gets all of the new period, and nobody loses any of an earlier one, even if the
  // clock has been set back.
  claim result.grace_ends() >= now + 24h * result.grace_days
  claim if before is some(earlier) { result.grace_ends() >= earlier.grace_ends() }

  earlier = before else return History { recalls: 1, grace_days: added_days, recalled_at: now }
  History {
    recalls: earlier.recalls + 1,
    grace_days: earlier.grace_days + added_days,
    recalled_at: if now > earlier.recalled_at { now } else { earlier.recalled_at },
  }
}

test "the grace period grows with each recall, even under a meaner policy" {
  start = Moment.epoch()
  first = after_recall(none, start, 30)
  second = after_recall(first, start + day * 40, 30)
  third = after_recall(second, start + day * 200, 1)
  expect first.grace_ends() == start + day * 30
  expect second.grace_ends() == start + day * 100
  expect third.grace_ends() == start + day * 261
}

test "saving a history doesn't shorten it" {
  history = after_recall(none, Moment.from_seconds(1_800_000_000) + 999us, 30)
  expect json.decode<History>(json.encode(history)) == history
}
