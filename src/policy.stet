// The operator's settings. `init` takes them as options, and saves them as JSON.
import cli
import json { Json }
import ./placeholder

pub type Percent = Int where 0 <= it <= 100

// A hundred years is as good as forever.
pub type IdleDays = Int where 0 <= it <= 36_500
pub type GraceDays = Int where 1 <= it <= 36_500

// A placeholder takes up a block, so moving a file that fits in one would free nothing.
pub type EpisodeBytes = Int where it > placeholder.max_bytes

pub data Policy {
  high: Percent = 85,                   // start moving when the fast disk is fuller than this
  low: Percent = 70,                    // stop moving when it's down to this
  idle_days: IdleDays = 14,             // move only episodes that were unused for this long
  grace_days: GraceDays = 30,           // add this to an episode's grace period at each recall
  min_bytes: EpisodeBytes = 1_000_000,  // leave smaller files where they are
} where low <= high, "low can't be above high"

pub Policy is cli.Cli { high as "--high PERCENT", low as "--low PERCENT" }
pub Policy is Json { is_saved = true }
