const now = Moment.from_seconds(1_800_000_000)

fn idle(path: Str, gigabytes: Size, days: Int, recalls: Int = 0) -> Episode {
  var past: History? = none
  for _ in 0..recalls { past = history.after_recall(past, now - day * 1000, 30) }
  bytes = gigabytes * 1_000_000_000
  Episode { path, bytes, gain: bytes, links: 1, last_used: now - day * days, history: past }
}

fn order(episodes: [Episode]) -> Text {
  ranked(episodes, Policy {}, now).map(episode => episode.path).join(" ")
}

expect bytes_to_free(Usage { used: 850, available: 150 }, Policy {}) == 0
expect bytes_to_free(Usage { used: 851, available: 149 }, Policy {}) == 151
expect bytes_to_free(Usage { used: 0, available: 0 }, Policy {}) == 0

test "larger, older and less recalled episodes go first" {
  expect order([]) == ""
  expect order([idle("small", 1, 100), idle("large", 2, 100)]) == "large small"
  expect order([idle("newer", 1, 100), idle("older", 1, 200)]) == "older newer"
  expect order([idle("b", 1, 100), idle("a", 1, 100)]) == "a b"
  expect order([idle("twice", 5, 100, 2), idle("once", 5, 100, 1), idle("never", 3, 100)])
    == "never once twice"
}

test "an episode is idle from the last moment of its idle days" {
  expect order([idle("a", 1, 13), idle("b", 1, 14), idle("future", 1, -500)]) == "b"
}

test "the grace period ends at its last moment, however idle the episode looks" {
  episode = Episode { ..idle("a", 1, 5000), history: history.after_recall(none, now, 30) }
  expect reason_to_stay(episode, Policy {}, now - day) == :in_grace
  expect reason_to_stay(episode, Policy {}, now + day * 30 - 1us) == :in_grace
  expect reason_to_stay(episode, Policy {}, now + day * 30) is none
}

test "a date far in the future doesn't keep a file for good" {
  (future, arrived) = (now + day * 30_000, now - day * 20)
  expect last_used(future, future, arrived, now) == arrived
  expect last_used(future, now - day, arrived, now) == now - day
}

test "store may move an episode even if that frees nothing" {
  sparse = Episode { ..idle("a", 1, 100), gain: -4096 }
  expect reason_to_stay(sparse, Policy {}, now) == :small
  expect reason_to_stay(sparse, Policy {}, now, :store) is none
}
