// Generated work is typed at the screen, and also done to a model that knows junctions only by name
// and rows of the table only by what they say. The cursor's place is read from the screen.
import ./bench { Bench, as_one_line }
import ./fixtures { job_on, two_mains }
import ./job { Job }
import ./keyboard { clear, down, escape, home, left }

type Small = Int where 1 <= it <= 9

// `row` is how far down the outline or the table to go first.
type Step =
  | add_outlet(Small)
  | add_pipe(row: u8, Small)
  | correct(row: u8, Small)
  | move(row: u8, onto: u8)
  | delete(row: u8)
  | choose_size(row: u8, Small?)
  | fold(row: u8)
  | set_rules(Small)
  | add_row(diameter: Small, acres: Small)
  | correct_row(row: u8, diameter: Small, acres: Small)
  | delete_row(row: u8)
  | undo

type Steps = List<Step> where it.size <= 20

// The numbers are in the order of the form: east, north, ground, and acres or the lowest bottom.
data Site { numbers: List<F64>, drains_to: Text?, size: Int? = none }
data Model { sites: Map<Text, Site>, rules: List<F64>, rows: List<List<F64>> }

fn model_of(job: Job) -> Model {
  junctions = job.field.junctions
  sites = Map.of(junctions, junction => {
    (last, drains_to): (F64, Text?) = match junction.drain {
      :pipe(pipe) => (F64(pipe.acres), junctions[pipe.downstream].name)
      :outlet(outlet) => (F64(outlet.lowest), none)
    }

    numbers: List<F64> = [F64(junction.east), F64(junction.north), F64(junction.ground), last]
    (Text(junction.name), Site { numbers, drains_to, size: junction.chosen_size() })
  })

  var rules: List<F64> = [F64(job.rules.min_slope), F64(job.rules.min_cover)]
  if job.rules.max_depth is some(depth) { rules.push(F64(depth)) }
  rows: List<List<F64>> =
    job.capacities.map(row => [F64(row.diameter), F64(row.slope), F64(row.acres)])
  Model { sites, rules, rows }
}

fn Model.passes(self, from: Str, through: Str) -> Bool {
  from == through or (@sites[from].drains_to is some(next) and @passes(next, through))
}

// Returns false if the row is refused.
fn Model.put_row(edit self, take row: List<F64>, replacing: Size?) -> Bool {
  var others = @rows
  if replacing is some(at) { _ = others.remove(at) }
  if others.any(other => other[..2] == row[..2]) { return false }
  others.push(row)
  @rows = others.sorted_by(each => (each[0], each[1]))
  true
}

// Returns the name that the screen shows on that row of the outline.
fn Bench.go_to(edit self, row: u8) -> Text {
  shown = @highlight_after(home + down.repeat(row % @app.outline.rows.size))
  (_, some(rest)) = shown.replace("◎", "●").replace("✗", "●").cut_text("●") else panic("no row")
  rest.words().first() else panic("no name")
}

// Types over every entry of the open form and sends it. If it's refused, this closes it.
fn Bench.fill(edit self, name: Str?, numbers: [F64]) {
  var entries = numbers.map(number => "{clear}{number}")
  if name is some(text) { entries.insert(0, "{clear}{text}") }
  _ = @press(entries.join(down) + "\r")
  if @app.mode is :filling(_) { _ = @press(escape) }
}

fn site_numbers(seed: Small) -> List<F64> {
  [F64(seed * 100), F64(seed * -70), F64(seed + 100), F64(seed)]
}

fn work_on_drains(step: Step, new_name: Str, edit bench: Bench, edit model: Model) {
  match step {
    :add_outlet(seed) => {
      _ = bench.press("o")
      bench.fill(new_name, site_numbers(seed))
      model.sites[new_name] = Site { numbers: site_numbers(seed), drains_to: none }
    }
    _ if model.sites.is_empty() => {}
    :add_pipe(row, seed) => {
      below = bench.go_to(row)
      _ = bench.press("a")
      bench.fill(new_name, site_numbers(seed))
      model.sites[new_name] = Site { numbers: site_numbers(seed), drains_to: below }
    }
    :correct(row, seed) => {
      name = bench.go_to(row)
      _ = bench.press("e")
      bench.fill(name, site_numbers(seed))
      model.sites[name].numbers = site_numbers(seed)
    }
    :move(row, onto) => {
      name = bench.go_to(row)
      _ = bench.press("m")
      if model.sites[name].drains_to is none { return }
      below = bench.go_to(onto)
      _ = bench.press("\r")
      if model.passes(below, name) {
        _ = bench.press(escape)
      } else {
        model.sites[name].drains_to = below
      }
    }
    :delete(row) => {
      name = bench.go_to(row)
      _ = bench.press("dy")
      kept = model.sites.keys().filter(each => not model.passes(each, name))
      model.sites.retain((each, _) => kept.has(each))
    }
    :choose_size(row, size) => {
      name = bench.go_to(row)
      _ = bench.press("s")
      if model.sites[name].drains_to is none { return }
      bench.fill(size.map(inches => "{inches}") else "", [])
      if size is none or model.rows.any(each => each[0] == F64(size else 0)) {
        model.sites[name].size = size
      }
    }
    :fold(row) => {
      _ = bench.go_to(row)
      _ = bench.press(left)
    }
    else => panic("that step isn't on this page")
  }
}

// The next key acts on the highlighted row, so that has to be the one that was just entered.
fn Bench.expect_highlight(edit self, row: [F64]) {
  expect as_one_line(@highlight_after(""))
    == "{row[0]}\" {row[1].to_fixed(3)}% {row[2].to_fixed(2)} acres"
}

fn work_on_table(step: Step, edit bench: Bench, edit model: Model) {
  match step {
    :add_row(diameter, acres) => {
      row: List<F64> = [F64(diameter), 0.4, F64(acres)]
      _ = bench.press("a")
      bench.fill(none, row)
      if model.put_row(row, none) { bench.expect_highlight(row) }
    }
    _ if model.rows.is_empty() => {}
    :correct_row(at, diameter, acres) => {
      row: List<F64> = [F64(diameter), 0.1, F64(acres)]
      _ = bench.press(home + down.repeat(at % model.rows.size) + "e")
      bench.fill(none, row)
      if model.put_row(row, at % model.rows.size) { bench.expect_highlight(row) }
    }
    :delete_row(at) => {
      _ = bench.press(home + down.repeat(at % model.rows.size) + "d")
      _ = model.rows.remove(at % model.rows.size)
    }
    else => panic("that step isn't on this page")
  }
}

fn check(steps: [Step]) {
  var bench = Bench.new(job_on(two_mains()))
  var model = model_of(bench.app.plan.job), history = List<Model>()
  for number, step in steps {
    before = copy model
    is_for_table = step is :add_row(_, _) | :correct_row(_, _, _) | :delete_row(_)
    if is_for_table != (bench.app.page is :pipe_table) { _ = bench.press("t") }
    match step {
      :undo => {
        _ = bench.press("u")
        if history.pop() is some(earlier) { model = earlier }
      }
      :set_rules(seed) => {
        model.rules = [F64(seed) / 8.0, F64(seed), F64(seed + 5)]
        _ = bench.press("r")
        bench.fill(none, model.rules)
      }
      _ if is_for_table => work_on_table(step, edit bench, edit model)
      else => work_on_drains(step, "J{number}", edit bench, edit model)
    }

    if step is not :undo and model != before { history.push(before) }
    expect model_of(bench.app.plan.job) == model and bench.app.mode is :browsing
  }

  for earlier in reverse history {
    _ = bench.press("u")
    expect model_of(bench.app.plan.job) == earlier
  }
}

test "each change is made to what the cursor is on, and undo takes back one at a time" (
  steps: Steps,
) {
  check(steps)
}

test "a branch that's connected where it already drains leaves nothing to undo" {
  check([:add_outlet(1), :move(4, 3)])
}

test "a day's work with every kind of step matches the model" {
  check([
    :choose_size(2, 6),
    :choose_size(3, 8),
    :choose_size(3, 5),
    :choose_size(0, 4),
    :add_pipe(2, 3),
    :move(2, 7),
    :correct(4, 5),
    :fold(1),
    :delete(3),
    :undo,
    :move(1, 1),
    :add_row(6, 1),
    :add_row(5, 9),
    :correct_row(3, 9, 2),
    :correct_row(1, 8, 2),
    :delete_row(4),
    :set_rules(2),
    :set_rules(2),
    :undo,
    :add_outlet(4),
    :delete(0),
    :correct(1, 7),
    :choose_size(1, 6),
    :choose_size(1, none),
  ])
}
