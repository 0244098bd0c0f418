// Compares what the commands print, on random missions, with a slower way to the same answer.
// That's the model for a sweep or a dive, and a sweep of every setting for a plan.
import server/scenarios { run_command, write_file }
import ../forecast { Setting }
import ../main { with_tool }
import ../model {
  DozenRounds, FleetSize, Recipe, Request, World, all_messages, draw_request, settings_to_try,
}
import ../plan { Goal }

// Reads a printed table back, with a separate row for each threshold that it names.
fn read_table(table: Str) -> List<List<Text>> {
  lines = table.lines().map(line => read_cells(line))
  expect lines[0] == ["threshold", "outcome", "surface", "stay"]

  var rows = List<List<Text>>()
  for cells in lines[1..] {
    (start, end) = cells[0].cut('-')
    first = start.to_int() else panic("a row has no threshold")
    last = (end else start).to_int() else panic("a row has no last threshold")
    expect end is none or first < last
    if rows.last() is some(above) { expect above[1..] != cells[1..] }

    for threshold in first..=last {
      var row = copy cells
      row[0] = "{threshold}"
      rows.push(row)
    }
  }

  rows
}

// Columns are at least two spaces apart.
fn read_cells(line: Str) -> List<Text> {
  line.split_text("  ").map(cell => "{cell.trim()}").filter(cell => not cell.is_empty())
}

fn model_row(world: World, threshold: Int) -> List<Text> {
  var surface = List<Text>(), stay = List<Text>()
  for id, decision in world.decisions(threshold) {
    if decision == :surface { surface.push("{id + 1}") } else { stay.push("{id + 1}") }
  }

  if stay.is_empty() {
    return ["{threshold}", "all surface", surface.join(" "), "-"]
  }

  if surface.is_empty() { return ["{threshold}", "all stay", "-", stay.join(" ")] }
  ["{threshold}", "SPLIT", surface.join(" "), stay.join(" ")]
}

fn compare_sweep_with_model(request: Request) {
  world = request.world
  rows = List.filled_by(world.ceiling(), at => model_row(world, at + 1))
  surfacings = rows.count(row => row[1] == "all surface")
  splits = rows.count(row => row[1] == "SPLIT")
  sent = all_messages(world.wishes.size, world.round_limit).size
  with_tool(() => {
    result = run_command("sweep {request.arguments()}")
    expect result.exit_code == 0 and result.stderr == ""

    sections = result.stdout.split_text("\n\n").list()
    expect sections.size == 3
    expect sections[0].starts_with("{world.wishes.size} gliders, {world.round_limit} round")
    expect sections[0].ends_with(", {world.lost.size} of {sent} messages lost")
    expect read_table(sections[1]) == rows
    expect sections[2]
      == "chance that all surface: {surfacings}/{world.ceiling()}\n"
        + "chance of disagreement: {splits}/{world.ceiling()}\n"
  })
}

test "a printed sweep matches the model" (recipe: Recipe) with scenarios {
  compare_sweep_with_model(recipe.request())
}

test "a printed sweep matches the model when the losses are ranges" (
  fleet_size: FleetSize,
  round_limit: DozenRounds,
  seed: Int,
) with scenarios {
  compare_sweep_with_model(draw_request(fleet_size, round_limit, seed))
}

fn compare_dive_with_model(request: Request, threshold: Int) {
  world = request.world
  levels = world.levels()
  width = if world.round_limit < 10 { 1 } else { 2 }
  var rounds = List<Text>()
  for round in 1..=world.round_limit {
    columns = levels[round].map(level => "{level}".pad_start(width)).join(" ")
    links = world.lost
      .filter(lost => lost.2 == round)
      .sorted()
      .map(((sender, receiver, _)) => "{sender + 1}:{receiver + 1}")
    number = "{round}".pad_start(width)
    losses: Text = if links.is_empty() { "-" } else { links.join(" ") }
    rounds.push("round {number}  levels {columns}  lost {losses}")
  }

  var heading = "glider 1 holds threshold {threshold}, out of 1-{world.ceiling()}"
  if world.early is some(early) {
    heading.add("\nglider {early.id + 1} decides after round {early.round}")
  }

  with_tool(() => {
    result = run_command("dive -t {threshold} {request.arguments()}")
    expect result.exit_code == 0 and result.stderr == ""

    sections = result.stdout.split_text("\n\n").list()
    expect sections.size == 3
    expect sections[0] == heading
    expect sections[1] == rounds.join("\n")
    expect read_table(sections[2]) == [model_row(world, threshold)]
  })
}

test "a printed dive matches the model in every round" (recipe: Recipe) with scenarios {
  request = recipe.request()
  compare_dive_with_model(request, 1 + recipe.seed.floor_mod(request.world.ceiling()))
}

test "a longer printed dive matches the model when the losses are ranges" (
  fleet_size: FleetSize,
  round_limit: DozenRounds,
  seed: Int,
) with scenarios {
  request = draw_request(fleet_size, round_limit, seed)
  compare_dive_with_model(request, 1 + seed.floor_mod(request.world.ceiling()))
}

test "a sweep and a dive with an early glider match the model" (
  fleet_size: FleetSize,
  round_limit: DozenRounds,
  seed: Int,
) with scenarios {
  request = draw_request(fleet_size, round_limit, seed).with_early(seed +% 1)
  if each(true, false) {
    compare_sweep_with_model(request)
  } else {
    compare_dive_with_model(request, 1 + seed.floor_mod(request.world.ceiling()))
  }
}

// Runs a sweep, and returns the row that a plan should have for that record and setting.
fn swept_row(record: Str, setting: Setting, goal: Int, arguments: Str) -> List<Text> {
  sweep = run_command(
    "sweep -r {setting.round_limit} --ceiling {setting.ceiling} -f {record} {arguments}"
  )
  [surfacings, splits] = sweep.stdout.lines()
      .last_items(2)
      .map(line => "{line.cut_last(' ').1 else line}")
    else panic("a sweep is too short")
  count = surfacings.cut('/').0.to_int() else panic("a sweep has no chance that all surface")
  is_met = count * 100 / setting.ceiling >= goal
  [
    "{record}",
    "{setting.round_limit}",
    "{setting.ceiling}",
    surfacings,
    splits,
    if is_met { "met" } else { "MISSED" },
  ]
}

type RecordCount = Int where 1 <= it <= 3

test "a printed plan is what a pilot would find by sweeping every setting" (
  fleet_size: FleetSize,
  round_limit: DozenRounds,
  record_count: RecordCount,
  goal: Goal,
  seed: Int,
) with scenarios {
  common = draw_request(fleet_size, round_limit, seed)
  words = common.world.wishes.map(wish => "{wish.name}")
    + common.outages.first_items(1).map(outage => "-l {outage}")
  arguments = words.join(" ")
  best_first = settings_to_try(round_limit, common.world.chosen_ceiling)
  with_tool(() => {
    var command = "plan -r {round_limit} --goal {goal} {arguments}", serving_all = copy best_first
    if common.world.chosen_ceiling is some(ceiling) { command.add(" --ceiling {ceiling}") }

    var rows = List<List<Text>>()
    for number in 1..=record_count {
      record = "record{number}"
      write_file(record, draw_request(fleet_size, round_limit, seed +% number).outages.join("\n"))
      command.add(" --record {record}")

      tried = best_first.map(setting => swept_row(record, setting, goal, arguments))
      rows.push(tried.first_where(row => row[5] == "met") else tried[tried.size - 1])
      for at, row in tried {
        if row[5] != "met" { serving_all.retain(setting => setting != best_first[at]) }
      }
    }

    result = run_command(command)
    expect result.exit_code == 0 and result.stderr == ""

    sections = result.stdout.split_text("\n\n").list()
    expect sections.size == 3
    expect sections[0] == "{fleet_size} gliders, goal {goal}%"
    expect sections[1].lines()[1..].map(line => read_cells(line)) == rows
    if serving_all.first() is some(best) {
      expect sections[2]
        == "use --rounds {best.round_limit} --ceiling {best.ceiling}, "
          + "which risks disagreement at most 1/{best.ceiling}\n"
    } else {
      expect sections[2] == "no setting meets the goal on every record\n"
    }
  })
}
