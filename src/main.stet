// The command line. This is the only module that reads or writes files.
import cli
import io
import system
import unicode
import ./changes { OldPlan }
import ./clock { Now }
import ./day { Day, Plan, Time, VehicleId, max_number }
import ./fixed
import ./input
import ./plan_file
import ./planner
import ./replanner
import ./report
import ./rules
import ./sheet { BadInput }

// Plans courier routes for paired pickups and deliveries.
data Options { command: Command }

type Command =
  | plan(PlanOptions)      // plan the day's jobs, and print each driver's stops
  | replan(ReplanOptions)  // fit new and cancelled jobs into a plan that's under way
  | check(CheckOptions)    // check a plan that was edited by hand, and print its routes

data PlanOptions {
  vehicles: cli.File,
  jobs: cli.File,
  travel: cli.File,
  out: cli.File?,                   // save the plan as a CSV file, to edit and check
  rounds: Rounds = default_rounds,  // how many times to try to improve the plan
  seed: u64 = 1,                    // another seed may find another plan
}

data ReplanOptions {
  vehicles: cli.File,
  jobs: cli.File,
  travel: cli.File,
  plan: cli.File,
  now: clock.Argument?,             // the time of day, which is 00:00 unless given
  release: List<Text>,              // hand this vehicle's remaining work to the others
  out: cli.File?,                   // save the new plan as a CSV file, which may be PLAN itself
  rounds: Rounds = default_rounds,  // the most times to try to improve the plan
  seed: u64 = 1,                    // another seed may find another plan
}

const default_rounds = 20_000

type Rounds = Int where 0 <= it <= max_number

data CheckOptions {
  vehicles: cli.File,
  jobs: cli.File,
  travel: cli.File,
  plan: cli.File,
  now: clock.Argument?,  // give the reasons for unassigned jobs as of this time
}

Options is cli.Cli { command as "COMMAND" }

PlanOptions is cli.Cli {
  vehicles as "VEHICLES", jobs as "JOBS", travel as "TRAVEL", out as "-o --out PLAN"
}

ReplanOptions is cli.Cli {
  vehicles as "VEHICLES",
  jobs as "JOBS",
  travel as "TRAVEL",
  plan as "PLAN",
  now as "--now TIME",
  release as "--release VEHICLE",
  out as "-o --out FILE"
}

CheckOptions is cli.Cli {
  vehicles as "VEHICLES", jobs as "JOBS", travel as "TRAVEL", plan as "PLAN", now as "--now TIME"
}

const exit_broken_plan: u8 = 1
const exit_bad_input: u8 = 2
const exit_output_lost: u8 = 3

data Failure { exit_code: u8, message: Text }

fn bad_input(take message: Text) -> Failure { Failure { exit_code: exit_bad_input, message } }

fn output_lost(take message: Text) -> Failure { Failure { exit_code: exit_output_lost, message } }

fn not_saved(error: io.Error) -> Failure {
  output_lost("the plan wasn't saved: {error.unquoted()}")
}

fn read_file<T: Owned>(file: cli.File, parse: fn(Str) -> T fails BadInput) -> T {
  text = io.read_text(file.path()) catch e { fail bad_input("{e.unquoted()}") }
  parse(text) catch e { fail bad_input("{file.text()}:{e.line}: {e.message}") }
}

// A command that saves a plan passes its `out`, which can't be one of the day's files.
fn read_day(
  vehicles_file: cli.File,
  jobs_file: cli.File,
  travel_file: cli.File,
  out: cli.File? = none,
) -> Day {
  travel = read_file(travel_file, text => input.read_travel(text))
  vehicles = read_file(vehicles_file, text => input.read_vehicles(text, travel.places))
  jobs = read_file(jobs_file, text => input.read_jobs(text, travel.places))
  if out is some(out_file) {
    refuse_to_replace([vehicles_file, jobs_file, travel_file], out_file)
  }

  Day { places: travel.places.list(), travel: take travel.minutes, vehicles, jobs }
}

fn refuse_to_replace(inputs: [cli.File], out: cli.File) {
  for file in inputs {
    is_same = io.is_same_file(file.path(), out.path()) catch e { fail not_saved(e) }
    if is_same { fail bad_input("--out would replace {file.text()}") }
  }
}

fn read_now(day: Day, option: clock.Argument?) -> Now {
  given = option else return Now {}
  if day.meant_after_midnight(given.time) is some(later) {
    fail bad_input(
      "--now {given} is before every shift. Did you mean {clock.show(later)}, after midnight?"
    )
  }

  Now.at(given.time)
}

fn read_released(day: Day, options: ReplanOptions) -> List<VehicleId> {
  var released = List<VehicleId>()
  for name in options.release {
    found = day.vehicles.find_where(vehicle => vehicle.name == unicode.trim(name))
      else fail bad_input("{options.vehicles.text()} has no vehicle called \"{name}\" to release")
    released.push(found)
  }

  released
}

// Refuses a plan with a job that it's too late to cancel.
fn read_old_plan(day: Day, options: ReplanOptions, now: Time) -> OldPlan {
  saved = read_file(options.plan, text => plan_file.read_old(day, text))
  too_late = saved.cancelled_too_late(day, now)
  if not too_late.is_empty() {
    names = too_late.map(name => "\"{name}\"").join(", ")
    fail bad_input(
      "{options.jobs.text()} no longer has {names}, but a job with a fixed stop can't be cancelled"
    )
  }

  saved
}

// Call this before printing, since piping the report to `head` ends the program.
fn save_plan(out: cli.File?, day: Day, plan: Plan) {
  proved require rules.is_valid_plan(day, plan)

  file = out else return
  io.save_or_print(file.path(), add => add(plan_file.write(day, plan))) catch e {
    fail not_saved(e)
  }
}

fn print(text: Str) {
  io.with_stdout(add => add(text)) catch e {
    fail output_lost("the report is incomplete: {e.text()}")
  }
}

// The report that `check` would give, if the plan has problems.
fn problem_report(day: Day, plan: Plan) -> Text? {
  claim (result is none) == fixed.is_valid_once_trimmed(day, plan)

  checked = fixed.trimmed(plan)
  faults = rules.plan_faults(day, checked)
  if faults.is_empty() { none } else { report.report(day, checked, faults) }
}

fn run_plan(options: PlanOptions) -> u8 {
  day = read_day(options.vehicles, options.jobs, options.travel, options.out)
  plan = planner.make_plan(day, options.rounds, options.seed)
  save_plan(options.out, day, plan)
  print(report.report(day, plan, []))
  0
}

fn run_replan(options: ReplanOptions) -> u8 {
  day = read_day(options.vehicles, options.jobs, options.travel, options.out)
  released = read_released(day, options)
  now = read_now(day, options.now)
  saved = read_old_plan(day, options, now.time)

  before = saved.brought_up_to_date(day)
  if problem_report(day, before) is some(text) {
    print(text)
    return exit_broken_plan
  }

  plan = replanner.replan(day, before, now.time, options.rounds, options.seed, released)
  save_plan(options.out, day, plan)
  print(report.report(day, plan, [], now, saved.changes(day, plan, released, now.time), released))
  0
}

fn run_check(options: CheckOptions) -> u8 {
  day = read_day(options.vehicles, options.jobs, options.travel)
  now = read_now(day, options.now)
  plan = read_file(options.plan, text => plan_file.read(day, text))
  faults = rules.plan_faults(day, plan)
  print(report.report(day, plan, faults, now))
  if faults.is_empty() { 0 } else { exit_broken_plan }
}

fn run(command: Command) -> u8 {
  match command {
    :plan(options) => run_plan(options)
    :replan(options) => run_replan(options)
    :check(options) => run_check(options)
  }
}

fn main() -> u8 {
  options = cli.read<Options>("routes") catch e { return cli.report(e) }
  run(options.command) catch failure {
    io.report(failure.exit_code, "routes: {system.unquoted_line(failure.message)}")
  }
}
