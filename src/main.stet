// The command line. This is the only module that reads or writes files.
import cli
import io
import system
import ./day { Day }
import ./input
import ./plan_file
import ./report
import ./rules
import ./sheet { BadInput }

// Plans courier routes for paired pickups and deliveries.
data Options { command: Command }

type Command =
  | check(CheckOptions)  // check a plan that was edited by hand, and print its routes

data CheckOptions { vehicles: cli.File, jobs: cli.File, travel: cli.File, plan: cli.File }

Options is cli.Cli { command as "COMMAND" }

CheckOptions is cli.Cli {
  vehicles as "VEHICLES", jobs as "JOBS", travel as "TRAVEL", plan as "PLAN"
}

const exit_broken_plan: u8 = 1
const exit_bad_input: u8 = 2
const exit_output_lost: u8 = 3

data Failure { exit_code: u8, message: Text }

fn read_file<T: Owned>(file: cli.File, parse: fn(Str) -> T fails BadInput) -> T {
  text = io.read_text(file.path()) catch e {
    fail Failure { exit_code: exit_bad_input, message: "{e.unquoted()}" }
  }

  parse(text) catch e {
    fail Failure { exit_code: exit_bad_input, message: "{file.text()}:{e.line}: {e.message}" }
  }
}

fn read_day(vehicles_file: cli.File, jobs_file: cli.File, travel_file: cli.File) -> Day {
  travel = read_file(travel_file, text => input.read_travel(text))
  vehicles = read_file(vehicles_file, text => input.read_vehicles(text, travel.places))
  jobs = read_file(jobs_file, text => input.read_jobs(text, travel.places))
  Day { places: travel.places.list(), travel: take travel.minutes, vehicles, jobs }
}

fn print(text: Str) {
  io.with_stdout(add => add(text)) catch e {
    fail Failure { exit_code: exit_output_lost, message: "the report is incomplete: {e.text()}" }
  }
}

fn run_check(options: CheckOptions) -> u8 {
  day = read_day(options.vehicles, options.jobs, options.travel)
  plan = read_file(options.plan, text => plan_file.read(day, text))
  faults = rules.plan_faults(day, plan)
  print(report.report(day, plan, faults))
  if faults.is_empty() { 0 } else { exit_broken_plan }
}

fn run(command: Command) -> u8 {
  match command {
    :check(options) => run_check(options)
  }
}

fn main() -> u8 {
  options = cli.read<Options>("routes") catch e { return cli.report(e) }
  run(options.command) catch failure {
    io.report(failure.exit_code, "routes: {system.unquoted_line(failure.message)}")
  }
}
