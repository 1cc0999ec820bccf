// `store --dry-run`, which prints what `store` would, as far as it can tell without a move.
import cli
import ./archive { Archive }
import ./show
import ./store_listing
import ./store_verdict { Verdict }
import ./stow
import ./typed_path

data Forecast {
  verdict: Verdict = Verdict(),
  listed: Set<Text> = Set(),  // what would have been stored by now
  promised: Int = 0,          // the room that those would take on the slow disk
}

// Returns true if it foresees no trouble.
pub fn run(archive: Archive, fast: Path, paths: [cli.File]) -> Bool {
  claim stow.attempt never called

  // It only looks at the paths that it was given.
  claim before foresee_path(_, path, _) { typed_path.was_resolved_from(path, paths) }

  // It only reports success if it went through them all, and all was well after each.
  claim if result {
    foresee_path.calls.size == paths.size
      and foresee_path never failed
      and every foresee_path(_, _, forecast) returned _ { forecast.verdict.is_well }
  }

  var forecast = Forecast {}
  for typed in paths {
    foresee_path(archive, typed_path.resolve(fast, typed.path()), edit forecast) catch e {
      forecast.verdict.report(:path_failed(typed, none, "{e}"))
    }
  }

  forecast.verdict.is_well
}

fn foresee_path(archive: Archive, path: Str, edit forecast: Forecast) {
  claim if forecast.verdict.is_well { (old forecast).verdict.is_well }

  match store_listing.target_at(archive, path) {
    :folder => foresee_folder(archive, path, edit forecast)
    :episode(_) if not forecast.listed.has(path) => foresee_episode(archive, path, edit forecast)
    :episode(_) | :in_storage => Console.print("{show.name(path)} is already in storage")
  }
}

fn foresee_folder(archive: Archive, folder: Str, edit forecast: Forecast) {
  turn = archive.take_turn()
  listing = store_listing.of_folder(archive, folder)
  store_listing.require_still_there(archive, folder)
  _ = take turn

  forecast.verdict.report_unreadable(listing.problems)
  for episode in listing.episodes {
    if forecast.listed.has(episode.path) { continue }
    foresee_episode(archive, episode.path, edit forecast) catch e {
      forecast.verdict.report(:episode_failed(episode.path, "{e}"))
    }
  }
}

fn foresee_episode(archive: Archive, path: Str, edit forecast: Forecast) {
  bytes = stow.foresee(archive, path, edit forecast.promised)
  forecast.listed.add(path)
  stow.report_foreseen(path, bytes)
}
