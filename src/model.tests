// Compares the whole program with a plain model of the spec, over generated stories.
import io
import server/scenarios { remove_file }
import ./scenes {
  by_hand, cut, footage_at, is_placeholder, pass_days, save, shelve, sweep_all, watch, with_archive,
}

table Slot {
  one
  two
  three
}

table Wait     | days: Int {
  not_idle     | 13
  idle         | 14
  almost_grace | 29
  two_graces   | 60
}

type Step =
  | ingest(Slot)
  | edit_file(Slot, in_place: Bool)
  | watch(Slot)
  | rename(Slot)
  | copy_placeholder(Slot)
  | delete(Slot)
  | recall(Slot)
  | pass(Wait)

data File { episode: Int, cut: Int, used_on: Int, is_stored: Bool = false }

data Model {
  today: Int = 0,
  serial: Int = 0,
  names: Map<Slot, Text> = Map(),
  files: Map<Text, File> = Map(),
  recalls: Map<Int, (Int, Int)> = Map(),  // each episode's count, and the day of its latest
  store: Set<Int> = Set(),
}

fn footage(number: Int) -> Text { cut("x", 5) + "{number}" }

// Names are never reused, since a file that takes a recalled one's name is taken for its new cut.
fn Model.new_name(edit self, slot: Slot) -> Text {
  @serial += 1
  @names[slot] = "{slot.name}-{@serial}"
  @names[slot]
}

fn Model.take_step(edit self, step: Step) {
  match step {
    :pass(wait) => {
      pass_days(wait.days)
      @today += wait.days
    }
    :ingest(slot) => {
      name = @new_name(slot)
      save(name, footage(@serial))
      @files[name] = File { episode: @serial, cut: @serial, used_on: @today }
    }
    :edit_file(slot, _)
        | :watch(slot)
        | :rename(slot)
        | :copy_placeholder(slot)
        | :delete(slot)
        | :recall(slot) => {
      name = copy @names.get(slot) else return
      if @files.get(name) is some(file) { @act_on(slot, name, file, step) }
    }
  }
}

fn Model.act_on(edit self, slot: Slot, name: Str, file: File, step: Step) {
  match step {
    :edit_file(_, in_place) if not file.is_stored => {
      @serial += 1
      contents = footage(@serial)
      by_hand(() => if in_place {
        io.open_to_write("fast/{name}").write_at(0, contents)
      } else {
        io.save("fast/{name}", contents)
      })

      @files[name] = File { ..file, cut: @serial, used_on: @today }
    }
    :watch(_) => {
      watch(name)
      @files[name] = File { ..file, used_on: @today }
    }
    :rename(_) => {
      new_name = @new_name(slot)
      by_hand(() => io.rename("fast/{name}", "fast/{new_name}"))
      _ = @files.swap_remove(name)
      @files[new_name] = file
    }
    :copy_placeholder(_) if file.is_stored => {
      new_name = @new_name(Slot.all[(Int(slot) + 1) % 3])
      by_hand(() => io.copy_file("fast/{name}", "fast/{new_name}"))
      @files[new_name] = file
    }
    :delete(_) => {
      remove_file("fast/{name}")
      _ = @files.swap_remove(name)
    }
    :recall(_) => {
      expect shelve("recall fast/{name}").exit_code == 0
      if not file.is_stored { return }
      @recalls[file.episode] = ((@recalls.get(file.episode)?.0 else 0) + 1, @today)
      @files[name] = File { ..file, is_stored: false, used_on: @today }
    }
    else => {}
  }
}

fn Model.sweep(edit self) {
  expect sweep_all().stderr == ""
  for name in @files.keys() {
    file = @files[name]
    is_in_grace = @recalls.get(file.episode) is some((count, day)) and @today < day + 30 * count
    if not file.is_stored and not is_in_grace and @today - file.used_on >= 14 {
      @files[name] = File { ..file, is_stored: true }
      @store.add(file.cut)
    }
  }
}

fn Model.compare(self) {
  for name, file in @files {
    expect is_placeholder(name) == file.is_stored and footage_at(name) == footage(file.cut)
  }

  unreferenced = @store.count(number => not @files.any((_, file) => file.cut == number))
  audit = shelve("audit")
  expect audit.stdout.count("unreferenced:") == unreferenced
  expect audit.stdout.lines().size == unreferenced + 1
}

test "the program agrees with the model, with a sweep after every step" (steps: List<Step>)
    with scenarios {
  set_time_limit(120s)
  with_archive(() => {
    var model = Model {}
    opening: List<Step> = [:ingest(:one), :ingest(:two), :pass(:idle), :recall(:one)]
    for step in opening + steps {
      model.take_step(step)
      model.sweep()
      model.compare()
    }
  })
}
