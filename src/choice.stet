// Decides how much to move, and which episodes.
import ./history { History, day }
import ./policy { IdleDays, Policy }

// As in df, space that's reserved for root counts as neither. Less than nothing is available if
// footage is counted that has no room yet.
pub data Usage { used: Size, available: Int } where available >= -used

pub fn Usage.plus(self, bytes: Size) -> Usage {
  Usage { used: @used + bytes, available: @available - bytes }
}

pub fn Usage.capacity(self) -> Int { @used + @available }

pub fn bytes_to_free(usage: Usage, policy: Policy) -> Size {
  // Something has to move exactly when the disk is over the high mark.
  claim (result > 0) == (usage.used * 100 > policy.high * (usage.used + usage.available))

  // Then it's the least that brings the disk down to the low mark.
  claim if result > 0 {
    (usage.used - result) * 100 <= policy.low * (usage.used + usage.available)
      and (usage.used - result + 1) * 100 > policy.low * (usage.used + usage.available)
  }

  capacity = i128(usage.capacity())
  if i128(usage.used) * 100 <= capacity * policy.high { return 0 }
  usage.used - Int(capacity * policy.low / 100)
}

pub data Episode {
  path: Text,
  bytes: Int,
  gain: Int,  // the space that a move would free, which is less for a sparse file
  links: Int,
  last_used: Moment,
  history: History?,
  stays_until: Moment? = none,  // may be after its own grace period, if it took another's name
  is_held: Bool = false,        // today, or within the idle days
}

pub table Stay | text: LogLine {
  held         | "held"
  small        | "too small"
  linked       | "hard-linked"
  in_grace     | "in a grace period"
  in_use       | "used lately"
}

// A sweep chooses its own episodes, and `store` takes those that it's asked to.
pub type Mover = sweep | store

// How many days before it begins a hold stops this mover.
pub fn Mover.hold_notice(self, policy: Policy) -> IdleDays {
  if self is :sweep { policy.idle_days } else { 0 }
}

pub fn reason_to_stay(
  episode: Episode,
  policy: Policy,
  now: Moment,
  mover: Mover = :sweep,
) -> Stay? {
  // An episode may move exactly when it's past any grace period, isn't held and has no other name.
  // For a sweep, it also has to be idle, and to free space.
  claim (result is none)
    == ((mover is :store
        or (now - episode.last_used >= 24h * policy.idle_days and episode.gain > 0))
      and (if episode.history is some(past) { now >= past.recalled_at + 24h * past.grace_days })
      and (if episode.stays_until is some(end) { now >= end })
      and episode.bytes >= policy.min_bytes
      and episode.links <= 1
      and not episode.is_held)

  // One that's held is counted under no other reason.
  claim (result == :held) == episode.is_held

  if episode.is_held { return :held }
  if episode.bytes < policy.min_bytes or (mover is :sweep and episode.gain <= 0) { return :small }
  if episode.links > 1 { return :linked }  // Its other names would keep its space.
  if episode.history is some(past) and now < past.grace_ends() { return :in_grace }
  if episode.stays_until is some(end) and now < end { return :in_grace }
  if mover is :sweep and now - episode.last_used < day * policy.idle_days { return :in_use }
  none
}

// Whatever the clock said at its recalls, and whatever the policy is now, no command can move an
// episode until the whole of its new grace period has passed.
pub proof fn a_recalled_episode_stays(
  episode: Episode,
  before: History?,
  recalled_at: Moment,
  policy_then: Policy,
  policy_now: Policy,
  now: Moment,
  mover: Mover,
) {
  require episode.history == history.after_recall(before, recalled_at, policy_then.grace_days)
  require now < recalled_at + 24h * ((before?.grace_days else 0) + policy_then.grace_days)

  claim reason_to_stay(episode, policy_now, now, mover) is not none
}

// When a file was last read or written. A camera with a wrong clock can date a file in the future,
// which would keep it here for good, so such a date gives way to the time that the system noted.
pub fn last_used(modified: Moment, accessed: Moment, changed: Moment, now: Moment) -> Moment {
  claim if modified <= now { result >= modified }
  claim if accessed <= now { result >= accessed }
  claim if changed <= now { result <= now }
  claim result == modified
    or result == accessed
    or (result == changed and (modified > now or accessed > now))

  written = if modified > now { changed } else { modified }
  watched = if accessed > now { changed } else { accessed }
  if written > watched { written } else { watched }
}

// Size times idle time, divided by the number of times that it would then have been moved.
fn priority(episode: Episode, now: Moment) -> i128 {
  moves = i128(episode.history?.recalls else 0) + 1
  i128(episode.gain) * (now - episode.last_used).seconds() / moves
}

// The episodes that may move, best first. Ties go by path.
pub fn ranked(episodes: [Episode], policy: Policy, now: Moment) -> List<Episode> {
  claim every episode in result { reason_to_stay(episode, policy, now) is none }
  claim result.size == episodes.count(episode => reason_to_stay(episode, policy, now) is none)

  // None comes before one that has a higher priority.
  claim every at in 1..result.size { priority(result[at - 1], now) >= priority(result[at], now) }

  var movable = episodes.filter(episode => reason_to_stay(episode, policy, now) is none)
  movable.sort_by(episode => (-priority(episode, now), episode.path[..]))
  movable
}
