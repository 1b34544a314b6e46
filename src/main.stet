// The command: it reads the arguments and the farm file, and writes what the other modules make.
import cli
import io
import system
import ./farm_file
import ./farms { Farm }
import ./horizons { most_years_ahead }
import ./listing
import ./pasts
import ./picture
import ./plans { Plan }
import ./schedules { Schedule }
import ./wording { years_text }

// Finds crop rotations, and draws them as joined loops.
data Options {
  command: Command,
  years: Years = 8,  // the longest rotation to look for
  out: cli.File?,    // save the result here, and don't print it
}

Options is cli.Cli {
  command as "COMMAND", years as "-y --years N", out as "-o --out FILE"
}

const most_years = 100

type Years = Int where 1 <= it <= most_years

data Horizon {
  ahead: YearsAhead?,  // how many years to schedule, or else 5 or up to the latest booking
}

Horizon is cli.Cli { ahead as "--ahead N" }

type YearsAhead = Int where 1 <= it <= most_years_ahead

type Command =
  | list(farm: cli.File)               // list every rotation
  | plan(farm: cli.File)               // select a few, and say what each field grows next
  | draw(farm: cli.File)               // draw that plan as an SVG
  | schedule(farm: cli.File, Horizon)  // give each field a crop for each of the next years

type Failure = bad_input(Text) | write_failed(Text)

fn read_farm(file: cli.File, out: Path?) -> Farm {
  text = io.read_text(file.path()) catch e { fail Failure.bad_input("{e}") }
  if out is some(path) {
    is_input = io.is_same_file(file.path(), path) catch e { fail Failure.write_failed("{e}") }
    if is_input {
      fail Failure.bad_input("--out would overwrite the farm file")
    }
  }

  farm = farm_file.parse(text) catch mistake {
    fail Failure.bad_input("{file.text()}:{mistake.line_number}: {mistake.message}")
  }

  if farm.crops.is_empty() { fail Failure.bad_input("{file.text()}: there are no crops") }
  farm
}

fn say(message: Str) { Log.line("rotations: {system.unquoted_line(message)}") }

fn note_season_clashes(farm: Farm) {
  for (earlier, later) in farm.season_clashes() {
    first = "{earlier.name} ({earlier.season.label(farm.year_begins)})"
    second = "{later.name} ({later.season.label(farm.year_begins)})"
    say("{second} can't follow {first}, as their seasons overlap")
  }
}

fn note_short_pasts(farm: Farm) {
  claim if pasts.warning(farm) is some(warning) { say(warning) called }

  if pasts.warning(farm) is some(warning) { say(warning) }
}

fn write_list(farm: Farm, max_years: Years, out: Path?) {
  var count = 0
  io.save_or_print(out, add => {
    listing.each_rotation(farm, max_years, rotation => {
      count += 1
      add("{rotation.label()}\n")
    })
  }) catch e {
    fail Failure.write_failed("{e}")
  }

  say("{count.with_noun("rotation", "rotations")} of up to {years_text(max_years)}")
}

// Returns the exit code, which is 1 if the plan leaves out a wanted crop or a field.
fn write_plan(plan: Plan, text: Str, out: Path?) -> u8 {
  claim if succeeds {
    result == if plan.leaves_nothing_out() { 0 } else { 1 }
  }

  io.save_or_print(out, add => add(text)) catch e { fail Failure.write_failed("{e}") }
  gaps = plan.gaps()
  for gap in gaps { say(gap) }
  if gaps.is_empty() { 0 } else { 1 }
}

// Returns the exit code, which is 1 if there's a miss, a field without a row, or a booking that's
// left out of one of the table's years.
fn write_schedule(schedule: Schedule, out: Path?) -> u8 {
  claim if succeeds {
    result == if schedule.leaves_nothing_out() { 0 } else { 1 }
  }

  claim if succeeds {
    every warning in schedule.warnings() { say(warning) called }
  }

  io.save_or_print(out, add => add(schedule.report())) catch e { fail Failure.write_failed("{e}") }
  for warning in schedule.warnings() { say(warning) }
  if schedule.is_complete() { 0 } else { 1 }
}

fn run(options: Options) -> u8 {
  claim if succeeds and options.command is :plan(_) | :draw(_) { write_plan returned result }
  claim if succeeds and options.command is :schedule(_, _) { write_schedule returned result }
  claim before Plan.new(planned, _) { note_short_pasts(planned) called }
  claim before Schedule.new(plan, years, _) {
    if options.command is :schedule(_, horizon) and horizon.ahead is none {
      every field in plan.farm.fields {
        every booking in field.bookings { booking.year < years }
      }
    }
  }

  file = match options.command {
    :list(named) | :plan(named) | :draw(named) | :schedule(named, _) => named
  }

  out = options.out?.path()
  farm = read_farm(file, out)
  note_season_clashes(farm)
  if options.command is not :list(_) { note_short_pasts(farm) }
  match options.command {
    :list(_) => {
      write_list(farm, options.years, out)
      0
    }
    :plan(_) => {
      plan = Plan(farm, options.years)
      write_plan(plan, plan.report(), out)
    }
    :draw(_) => {
      plan = Plan(farm, options.years)
      write_plan(plan, picture.svg(plan), out)
    }
    :schedule(_, horizon) => {
      if farm.fields.is_empty() { fail Failure.bad_input("{file.text()}: there are no fields") }
      plan = Plan(farm, options.years)
      write_schedule(Schedule(plan, horizon.ahead else horizons.default_for(farm)), out)
    }
  }
}

// If a number is too large even for an Int, or is a fraction, cli's own message leaves out the
// limit.
fn with_limit(take e: cli.Error) -> cli.Error {
  match ("{e.name}"[..], e.reason) {
    ("--years", :invalid) => cli.invalid("rotations", "--years must be 1 to {most_years}")
    ("--ahead", :invalid | :bad_number) =>
      cli.invalid("rotations", "--ahead must be 1 to {most_years_ahead}")
    else => e
  }
}

fn main() -> u8 {
  claim every run(_) returned code { result == code }

  options = cli.read<Options>("rotations") catch e { return cli.report(with_limit(e)) }
  run(options) catch failure {
    (exit_code, message) = match failure {
      :bad_input(text) => (u8(2), text)
      :write_failed(text) => (u8(3), text)
    }

    say(message)
    exit_code
  }
}
