// Compares the whole program with a plain model of the spec, over generated stories.
import io
import server/scenarios { remove_file }
import ./scenes {
  by_hand, cut, footage_at, in_days, is_placeholder, pass_days, save, shelve, sweep_all, watch,
  with_archive,
}

table Slot {
  one
  two
  three
}

table Wait     | days: Int {
  not_idle     | 13
  idle         | 14
  almost_grace | 29
  two_graces   | 60
}

// A hold's first and last days, counted from the day that it's made.
table Term | first: Int | last: Int {
  today    | 0          | 0
  month    | 0          | 29
  soon     | 14         | 27
  later    | 28         | 88
}

type Step =
  | ingest(Slot)
  | edit_file(Slot, in_place: Bool)
  | watch(Slot)
  | rename(Slot)
  | move_over_next(Slot)
  | swap_with_next(Slot)
  | copy_placeholder(Slot)
  | ingest_same_footage(Slot)
  | delete(Slot)
  | recall(Slot)
  | store(Slot)
  | store_folder
  | hold(Slot, Term)
  | hold_folder(Term)
  | release(Slot)
  | pass(Wait)

// All the files are in one folder, which is inside another.
type FolderMove = rename_inner | rename_outer | to_new_outer

// What happens between two sweeps.
data Round { before: FolderMove? = none, step: Step, after: FolderMove? = none }

data File { episode: Int, cut: Int, used_on: Int, is_stored: Bool = false, inherited_end: Int = 0 }

// It's listed by `name`, and covers each of `names`. With no name, it's on the inner folder.
data Hold { first: Int, last: Int, name: Text?, names: Set<Text> }

fn Hold.covers(self, name: Str) -> Bool { @name is none or @names.has(name) }

data Model {
  today: Int = 0,
  serial: Int = 0,
  outer: Text = "outer",
  inner: Text = "inner",
  names: Map<Slot, Text> = Map(),
  files: Map<Text, File> = Map(),
  recalls: Map<Int, (Int, Int)> = Map(),  // each episode's count, and the day of its latest
  stored_cuts: Set<Int> = Set(),
  holds: List<Hold> = [],
}

fn footage(number: Int) -> Text { cut("x", 5) + "{number}" }

fn Model.path(self, name: Str) -> Text { "{@outer}/{@inner}/{name}" }

fn Model.on_disk(self, name: Str) -> Path { "fast/{@outer}/{@inner}/{name}" }

// This changes nothing about any episode.
fn Model.move_folder(edit self, move: FolderMove) {
  @serial += 1
  (outer, inner, fresh) = (copy @outer, copy @inner, "folder-{@serial}")
  by_hand(() => match move {
    :rename_inner => io.rename("fast/{outer}/{inner}", "fast/{outer}/{fresh}")
    :rename_outer => io.rename("fast/{outer}", "fast/{fresh}")
    :to_new_outer => {
      io.make_folders("fast/{fresh}")
      io.rename("fast/{outer}/{inner}", "fast/{fresh}/{inner}")
    }
  })

  if move is :rename_inner { @inner = fresh } else { @outer = fresh }
}

fn Slot.next(self) -> Slot { Slot.all[(Int(self) + 1) % 3] }

// Names are only reused on purpose, since a file that takes a recalled one's name is taken for its
// new cut.
fn Model.new_name(edit self, slot: Slot) -> Text {
  @serial += 1
  @names[slot] = "{slot.name}-{@serial}"
  @names[slot]
}

fn Model.take_step(edit self, step: Step) {
  match step {
    :pass(wait) => {
      pass_days(wait.days)
      @today += wait.days
      today = @today
      @holds.retain(hold => hold.last >= today)
    }
    :hold_folder(term) => @hold(none, term)
    :store_folder => @store_now("", @files.keys().sorted())
    :ingest(slot) => {
      name = @new_name(slot)
      save(@path(name), footage(@serial))
      @files[name] = File { episode: @serial, cut: @serial, used_on: @today }
    }
    :edit_file(slot, _)
        | :watch(slot)
        | :rename(slot)
        | :move_over_next(slot)
        | :swap_with_next(slot)
        | :copy_placeholder(slot)
        | :ingest_same_footage(slot)
        | :delete(slot)
        | :hold(slot, _)
        | :release(slot)
        | :store(slot)
        | :recall(slot) => {
      name = copy @names.get(slot) else return
      if @files.get(name) is some(file) { @act_on(slot, name, file, step) }
    }
  }
}

fn Model.act_on(edit self, slot: Slot, name: Str, file: File, step: Step) {
  match step {
    :edit_file(_, in_place) if not file.is_stored => {
      @serial += 1
      contents = footage(@serial)
      by_hand(() => if in_place {
        io.open_to_write(@on_disk(name)).write_at(0, contents)
      } else {
        io.save(@on_disk(name), contents)
      })

      @files[name] = File { ..file, cut: @serial, used_on: @today }
    }
    :watch(_) => {
      watch(@path(name))
      @files[name] = File { ..file, used_on: @today }
    }
    :rename(_) => {
      new_name = @new_name(slot)
      by_hand(() => io.rename(@on_disk(name), @on_disk(new_name)))
      _ = @files.swap_remove(name)
      @files[new_name] = file
      @move_holds([(name, new_name)])
    }
    :move_over_next(_) | :swap_with_next(_) if @is_recalled(file) => {
      other_name = copy @names.get(slot.next()) else return
      other = copy @files.get(other_name) else return
      if not @is_recalled(other) { return }

      inherited_end = max(@stays_until(file), @stays_until(other))
      @files[other_name] = File { ..file, inherited_end }
      if step is :swap_with_next(_) {
        by_hand(() => { expect io.swap(@on_disk(name), @on_disk(other_name)) })
        @files[name] = File { ..other, inherited_end }
        @move_holds([(name, other_name), (other_name, name)])
      } else {
        by_hand(() => io.rename(@on_disk(name), @on_disk(other_name)))
        _ = @files.swap_remove(name)
        @move_holds([(name, other_name)])
      }
    }
    :copy_placeholder(_) if file.is_stored => {
      new_name = @new_name(slot.next())
      by_hand(() => io.copy_file(@on_disk(name), @on_disk(new_name)))
      @files[new_name] = file
    }
    :ingest_same_footage(_) => {
      new_name = @new_name(slot.next())
      save(@path(new_name), footage(file.cut))
      @files[new_name] = File { episode: @serial, cut: file.cut, used_on: @today }
    }
    :delete(_) => {
      remove_file("fast/{@path(name)}")
      _ = @files.swap_remove(name)
      for edit hold in @holds {
        heir = hold.names.keys().filter(other => @files.has(other)).min()
        if hold.name == name and heir is not none { hold.name = heir }
      }
    }
    :recall(_) => {
      result = shelve("recall fast/{@path(name)}")
      @recall(name)
      expect result.exit_code == 0
      if file.is_stored {
        expect result.stdout.ends_with(" {30 * @recalls[file.episode].0} days\n")
      }
    }
    :store(_) => @store_now(name, [name])
    :hold(_, term) => @hold(name, term)
    :release(_) => {
      is_held = @holds.any(hold => hold.names.has(name))
      expect shelve("release fast/{@path(name)}").exit_code == if is_held { 0 } else { 1 }
      @holds.retain(hold => hold.name != name)
      for edit hold in @holds { _ = hold.names.swap_remove(name) }
    }
    else => {}
  }
}

fn Model.recall(edit self, name: Str) {
  file = @files[name]
  if not file.is_stored { return }
  @recalls[file.episode] = ((@recalls.get(file.episode)?.0 else 0) + 1, @today)
  @files[name] = File { ..file, is_stored: false, used_on: @today }
}

// `asked` is a file's name, or "" for the folder, and stands for `names`.
fn Model.store_now(edit self, asked: Str, names: [Text]) {
  var lines = "", refused = 0
  for name in names {
    file = @files[name]
    if file.is_stored {
      if name == asked { lines.add("{@path(name)} is already in storage\n") }
    } else if @is_held(name, within_days: 0) or @today < @stays_until(file) {
      refused += 1
    } else {
      lines.add("stored {@path(name)} (5.0 kB)\n")
      @files[name] = File { ..file, is_stored: true }
      @stored_cuts.add(file.cut)
    }
  }

  result = shelve("store fast/{@path(asked)}")
  expect result.stdout == lines and result.stderr.lines().size == refused
  expect result.exit_code == min(refused, 1)
}

fn Model.hold(edit self, name: Text?, term: Term) {
  days = "--from {in_days(term.first)} --until {in_days(term.last)}"
  expect shelve("hold fast/{@path(name else "")} {days}").exit_code == 0
  names: Set<Text> = if name is some(file) { Set.of([file]) } else { Set() }
  hold = Hold { first: @today + term.first, last: @today + term.last, name, names }
  for covered in @files.keys() {
    if term.first == 0 and hold.covers(covered) { @recall(covered) }
    expect is_placeholder(@path(covered)) == @files[covered].is_stored
  }

  if not @holds.any(
    other => (other.first, other.last, other.name) == (hold.first, hold.last, name)
  ) {
    @holds.push(hold)
  }
}

// A hold goes with its file, and the name that the file has left still counts.
fn Model.move_holds(edit self, moves: [(Text, Text)]) {
  for edit hold in @holds {
    before = copy hold
    for (from, to) in moves {
      if before.names.has(from) { hold.names.add(to) }
      if before.name == from { hold.name = to }
    }
  }
}

fn Model.is_held(self, name: Str, within_days: Int) -> Bool {
  @holds.any(hold => hold.covers(name) and hold.first <= @today + within_days)
}

fn Model.is_recalled(self, file: File) -> Bool { not file.is_stored and @recalls.has(file.episode) }

fn Model.stays_until(self, file: File) -> Int {
  (count, day) = @recalls.get(file.episode) else return 0
  max(day + 30 * count, file.inherited_end)
}

fn Model.sweep(edit self) {
  expect sweep_all().stderr == ""
  for name in @files.keys() {
    if @is_held(name, within_days: 0) { @recall(name) }
  }

  for name in @files.keys() {
    if @is_held(name, within_days: 14) { continue }
    file = @files[name]
    is_in_grace = @today < @stays_until(file)
    if not file.is_stored and not is_in_grace and @today - file.used_on >= 14 {
      @files[name] = File { ..file, is_stored: true }
      @stored_cuts.add(file.cut)
    }
  }
}

fn Model.compare(self) {
  for name, file in @files {
    expect is_placeholder(@path(name)) == file.is_stored
      and footage_at(@path(name)) == footage(file.cut)
  }

  referring = @files.values().filter(file => file.is_stored or @is_recalled(file))
  unreferenced = @stored_cuts.count(number => not referring.any(file => file.cut == number))
  audit = shelve("audit")
  expect audit.stdout.count("unreferenced:") == unreferenced
  expect audit.stdout.lines().size == unreferenced + 1

  // A gone hold is listed in the folder where it was last seen, so this leaves the folders out.
  listed = shelve("holds").stdout.lines().map(line => Text(line.cut_last('/').1 else line))
  expect Set.of(listed) == Set.of(@holds.map(hold => @line_for(hold)))
}

fn Model.line_for(self, hold: Hold) -> Text {
  stored = @files.count((name, file) => hold.covers(name) and file.is_stored)
  state = if hold.name is some(name) and not @files.has(name) {
    "gone"
  } else if stored > 0 {
    "{stored} in storage"
  } else {
    "ready"
  }

  "{hold.name else ""} from {in_days(hold.first - @today)} until {in_days(hold.last - @today)}: {state}"
}

fn play(rounds: [Round]) {
  with_archive(() => {
    var model = Model {}
    opening: List<Step> = [:ingest(:one), :ingest(:two), :pass(:idle), :recall(:one)]
    ending: List<Step> = [:pass(:idle), :pass(:idle)]  // This shows a grace period that was lost.
    for round in plain(opening) + rounds + plain(ending) {
      if round.before is some(move) { model.move_folder(move) }
      model.take_step(round.step)
      if round.after is some(move) { model.move_folder(move) }
      model.sweep()
      model.compare()
    }
  })
}

fn plain(steps: [Step]) -> List<Round> { steps.map(step => Round { step }) }

test "the program agrees with the model, with a sweep after every round" (rounds: List<Round>)
    with scenarios {
  set_time_limit(120s)
  play(rounds)
}

test "the model agrees however a recalled file's folder is moved around any change to it"
    with scenarios {
  moves: List<FolderMove?> = [none, :rename_inner, :rename_outer, :to_new_outer]
  changes: List<Step> = [:edit_file(:one, false), :edit_file(:one, true), :rename(:one)]
  round = Round { before: each(moves), step: each(changes), after: each(moves) }

  // The second recall shows that the first was remembered.
  play([round] + plain([:pass(:idle), :pass(:two_graces), :recall(:one), :pass(:almost_grace)]))
}

test "the model agrees however one recalled file takes another's name, and whatever comes next"
    with scenarios {
  takings: List<Step> = [:move_over_next(:one), :swap_with_next(:one)]
  changes: List<Step> = [:watch(:one), :rename(:two), :edit_file(:two, false), :delete(:one)]
  moves: List<FolderMove?> = [none, :rename_inner]

  // The one that moves has the earlier grace period, or else the later.
  recalls: List<Step> = if each(false, true) {
    [:pass(:almost_grace), :recall(:two)]
  } else {
    [:recall(:two), :pass(:two_graces), :recall(:one)]
  }

  play(
    plain(recalls)
      + [
        Round { before: each(moves), step: each(takings) },
        Round { step: each(changes), after: each(moves) },
      ]
      + plain([:pass(:idle), :pass(:idle), :pass(:idle), :recall(:two), :pass(:almost_grace)])
  )
}

test "the model agrees whatever happens to a held episode or placeholder, and to its folder"
    with scenarios {
  set_time_limit(120s)
  slot = each(Slot.one, Slot.two)  // The first has been recalled, and the second is in storage.
  changes: List<Step> = [
    :rename(slot),
    :edit_file(slot, false),
    :copy_placeholder(slot),
    :delete(slot),
    :release(slot),
    :hold_folder(:soon),
  ]

  moves: List<FolderMove?> = [none, :to_new_outer]
  play(
    plain([:hold(slot, each(Term.month, Term.later))])
      + [Round { before: each(moves), step: each(changes) }]
      + plain([:pass(:not_idle), :rename(slot), :pass(:idle), :pass(:idle), :pass(:two_graces)])
  )
}

test "the model agrees when one held file takes another's name, and whatever comes next"
    with scenarios {
  takings: List<Step> = [:move_over_next(:one), :swap_with_next(:one)]
  changes: List<Step> = [:watch(:one), :release(:one), :release(:two), :delete(:two), :rename(:two)]
  play(plain([
    :hold(:two, :month),
    :hold(:one, :later),
    each(takings),
    each(changes),
    :pass(:two_graces),
  ]))
}

test "the model agrees when a recalled or held episode is to be stored, after any wait"
    with scenarios {
  set_time_limit(120s)
  holds: List<Step> = [:hold(:one, :soon), :hold(:one, :later), :hold_folder(:month), :rename(:one)]
  stores: List<Step> = [:store(:one), :store_folder]
  moves: List<FolderMove?> = [none, :to_new_outer]
  play(
    plain([:pass(each(Wait.idle, Wait.almost_grace)), each(holds), :pass(:not_idle)])
      + plain([:ingest(:three), :edit_file(:one, false)])
      + [Round { before: each(moves), step: each(stores) }]
      + plain([:rename(:one), :pass(:idle), :recall(:one)])
  )
}

test "the model agrees on which identical files share a history, whichever command stores them"
    with scenarios {
  slot = each(Slot.one, Slot.two)  // The first has been recalled, and the second is in storage.
  copies: List<Step> = [:ingest_same_footage(slot), :copy_placeholder(slot)]
  stores: List<Step> = [:store(slot.next()), :pass(:idle)]
  recalls: List<Step> = [:recall(slot.next()), :recall(slot)]
  play(plain([each(copies), each(stores)] + recalls + [:pass(:two_graces)] + recalls))
}
