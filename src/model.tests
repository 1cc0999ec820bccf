// Compares the whole program with a plain model of the spec, over generated stories.
import io
import server/scenarios { remove_file }
import ./scenes {
  by_hand, cut, footage_at, is_placeholder, pass_days, save, shelve, sweep_all, watch, with_archive,
}

table Slot {
  one
  two
  three
}

table Wait     | days: Int {
  not_idle     | 13
  idle         | 14
  almost_grace | 29
  two_graces   | 60
}

type Step =
  | ingest(Slot)
  | edit_file(Slot, in_place: Bool)
  | watch(Slot)
  | rename(Slot)
  | move_over_next(Slot)
  | swap_with_next(Slot)
  | copy_placeholder(Slot)
  | delete(Slot)
  | recall(Slot)
  | pass(Wait)

// All the files are in one folder, which is inside another.
type FolderMove = rename_inner | rename_outer | to_new_outer

// What happens between two sweeps.
data Round { before: FolderMove? = none, step: Step, after: FolderMove? = none }

data File { episode: Int, cut: Int, used_on: Int, is_stored: Bool = false, held_until: Int = 0 }

data Model {
  today: Int = 0,
  serial: Int = 0,
  outer: Text = "outer",
  inner: Text = "inner",
  names: Map<Slot, Text> = Map(),
  files: Map<Text, File> = Map(),
  recalls: Map<Int, (Int, Int)> = Map(),  // each episode's count, and the day of its latest
  store: Set<Int> = Set(),
}

fn footage(number: Int) -> Text { cut("x", 5) + "{number}" }

fn Model.path(self, name: Str) -> Text { "{@outer}/{@inner}/{name}" }

fn Model.on_disk(self, name: Str) -> Path { "fast/{@outer}/{@inner}/{name}" }

// This changes nothing about any episode.
fn Model.move_folder(edit self, move: FolderMove) {
  @serial += 1
  (outer, inner, fresh) = (copy @outer, copy @inner, "folder-{@serial}")
  by_hand(() => match move {
    :rename_inner => io.rename("fast/{outer}/{inner}", "fast/{outer}/{fresh}")
    :rename_outer => io.rename("fast/{outer}", "fast/{fresh}")
    :to_new_outer => {
      io.make_folders("fast/{fresh}")
      io.rename("fast/{outer}/{inner}", "fast/{fresh}/{inner}")
    }
  })

  if move is :rename_inner { @inner = fresh } else { @outer = fresh }
}

fn Slot.next(self) -> Slot { Slot.all[(Int(self) + 1) % 3] }

// Names are only reused on purpose, since a file that takes a recalled one's name is taken for its
// new cut.
fn Model.new_name(edit self, slot: Slot) -> Text {
  @serial += 1
  @names[slot] = "{slot.name}-{@serial}"
  @names[slot]
}

fn Model.take_step(edit self, step: Step) {
  match step {
    :pass(wait) => {
      pass_days(wait.days)
      @today += wait.days
    }
    :ingest(slot) => {
      name = @new_name(slot)
      save(@path(name), footage(@serial))
      @files[name] = File { episode: @serial, cut: @serial, used_on: @today }
    }
    :edit_file(slot, _)
        | :watch(slot)
        | :rename(slot)
        | :move_over_next(slot)
        | :swap_with_next(slot)
        | :copy_placeholder(slot)
        | :delete(slot)
        | :recall(slot) => {
      name = copy @names.get(slot) else return
      if @files.get(name) is some(file) { @act_on(slot, name, file, step) }
    }
  }
}

fn Model.act_on(edit self, slot: Slot, name: Str, file: File, step: Step) {
  match step {
    :edit_file(_, in_place) if not file.is_stored => {
      @serial += 1
      contents = footage(@serial)
      by_hand(() => if in_place {
        io.open_to_write(@on_disk(name)).write_at(0, contents)
      } else {
        io.save(@on_disk(name), contents)
      })

      @files[name] = File { ..file, cut: @serial, used_on: @today }
    }
    :watch(_) => {
      watch(@path(name))
      @files[name] = File { ..file, used_on: @today }
    }
    :rename(_) => {
      new_name = @new_name(slot)
      by_hand(() => io.rename(@on_disk(name), @on_disk(new_name)))
      _ = @files.swap_remove(name)
      @files[new_name] = file
    }
    :move_over_next(_) | :swap_with_next(_) if @is_recalled(file) => {
      other_name = copy @names.get(slot.next()) else return
      other = copy @files.get(other_name) else return
      if not @is_recalled(other) { return }

      held_until = max(@stays_until(file), @stays_until(other))
      @files[other_name] = File { ..file, held_until }
      if step is :swap_with_next(_) {
        by_hand(() => { expect io.swap(@on_disk(name), @on_disk(other_name)) })
        @files[name] = File { ..other, held_until }
      } else {
        by_hand(() => io.rename(@on_disk(name), @on_disk(other_name)))
        _ = @files.swap_remove(name)
      }
    }
    :copy_placeholder(_) if file.is_stored => {
      new_name = @new_name(slot.next())
      by_hand(() => io.copy_file(@on_disk(name), @on_disk(new_name)))
      @files[new_name] = file
    }
    :delete(_) => {
      remove_file("fast/{@path(name)}")
      _ = @files.swap_remove(name)
    }
    :recall(_) => {
      expect shelve("recall fast/{@path(name)}").exit_code == 0
      if not file.is_stored { return }
      @recalls[file.episode] = ((@recalls.get(file.episode)?.0 else 0) + 1, @today)
      @files[name] = File { ..file, is_stored: false, used_on: @today }
    }
    else => {}
  }
}

fn Model.is_recalled(self, file: File) -> Bool { not file.is_stored and @recalls.has(file.episode) }

fn Model.stays_until(self, file: File) -> Int {
  (count, day) = @recalls.get(file.episode) else return 0
  max(day + 30 * count, file.held_until)
}

fn Model.sweep(edit self) {
  expect sweep_all().stderr == ""
  for name in @files.keys() {
    file = @files[name]
    is_in_grace = @today < @stays_until(file)
    if not file.is_stored and not is_in_grace and @today - file.used_on >= 14 {
      @files[name] = File { ..file, is_stored: true }
      @store.add(file.cut)
    }
  }
}

fn Model.compare(self) {
  for name, file in @files {
    expect is_placeholder(@path(name)) == file.is_stored
      and footage_at(@path(name)) == footage(file.cut)
  }

  unreferenced = @store.count(number => not @files.any((_, file) => file.cut == number))
  audit = shelve("audit")
  expect audit.stdout.count("unreferenced:") == unreferenced
  expect audit.stdout.lines().size == unreferenced + 1
}

fn play(rounds: [Round]) {
  with_archive(() => {
    var model = Model {}
    opening: List<Step> = [:ingest(:one), :ingest(:two), :pass(:idle), :recall(:one)]
    ending: List<Step> = [:pass(:idle), :pass(:idle)]  // This shows a grace period that was lost.
    for round in plain(opening) + rounds + plain(ending) {
      if round.before is some(move) { model.move_folder(move) }
      model.take_step(round.step)
      if round.after is some(move) { model.move_folder(move) }
      model.sweep()
      model.compare()
    }
  })
}

fn plain(steps: [Step]) -> List<Round> { steps.map(step => Round { step }) }

test "the program agrees with the model, with a sweep after every round" (rounds: List<Round>)
    with scenarios {
  set_time_limit(120s)
  play(rounds)
}

test "it agrees however a recalled file's folder is moved around any change to it" with scenarios {
  moves: List<FolderMove?> = [none, :rename_inner, :rename_outer, :to_new_outer]
  changes: List<Step> = [:edit_file(:one, false), :edit_file(:one, true), :rename(:one)]
  round = Round { before: each(moves), step: each(changes), after: each(moves) }

  // The second recall shows that the first was remembered.
  play([round] + plain([:pass(:idle), :pass(:two_graces), :recall(:one), :pass(:almost_grace)]))
}

test "it agrees however one recalled file takes another's name, and whatever comes next"
    with scenarios {
  takings: List<Step> = [:move_over_next(:one), :swap_with_next(:one)]
  changes: List<Step> = [:watch(:one), :rename(:two), :edit_file(:two, false), :delete(:one)]
  moves: List<FolderMove?> = [none, :rename_inner]

  // The one that moves has the earlier grace period, or else the later.
  recalls: List<Step> = if each(false, true) {
    [:pass(:almost_grace), :recall(:two)]
  } else {
    [:recall(:two), :pass(:two_graces), :recall(:one)]
  }

  play(
    plain(recalls)
      + [
        Round { before: each(moves), step: each(takings) },
        Round { step: each(changes), after: each(moves) },
      ]
      + plain([:pass(:idle), :pass(:idle), :pass(:idle), :recall(:two), :pass(:almost_grace)])
  )
}
