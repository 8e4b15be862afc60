// turns [FILE]
//
// Reads a workshop's entries as JSON, and prints each apprentice's plan and the shortages.
import cli
import io
import json
import system
import ./entries { Entries }
import ./plan { Plan }
import ./report
import ./shortages
import ./workshop { Mistake, Workshop }

// Plans the apprentices' turns in a workshop's departments.
data Options {
  file: cli.File?,  // the workshop, as JSON (default: standard input)
}

Options is cli.Cli { file as "FILE" }

fn read_workshop(file: cli.File?) -> Workshop {
  // A misspelled "school" or "prerequisites" would otherwise be skipped, and its rule with it.
  Workshop(json.decode_strict<Entries>(io.reader_or_stdin(file?.path()).read_all()))
}

fn report_error(exit_code: u8, message: Str) -> u8 {
  io.report(exit_code, "turns: {system.unquoted_line(message)}")
}

fn main() -> u8 {
  // What's reported is the plan and the advice for the workshop that was read.
  claim before report.text(plans, found) {
    any read_workshop(_) returned shop {
      plans == Plan(shop).individual_plans() and found == shortages.find(shop)
    }
  }

  // Apart from --help, it exits with 0 or 1 only once the plans are printed, and with 1 exactly if
  // one of them has missed weeks.
  claim if result <= 1 and not cli.report called {
    any report.text(plans, _) returned output {
      any io.write_stdout(printed) returned _ { printed == output.bytes }
        and (result == 0) == every individual in plans { individual.missed.is_empty() }
    }
  }

  options = cli.read<Options>("turns") catch e { return cli.report(e) }
  shop = read_workshop(options.file) catch e {
    return match e {
      io.Error(reason) => report_error(2, "{reason}")
      json.Error(reason) => report_error(2, "{reason}")
      Mistake(mistake) => report_error(2, mistake.message())
    }
  }

  found = shortages.find(shop)
  output = report.text(Plan(shop).individual_plans(), found)
  io.write_stdout(output) catch e { return report_error(3, "the output is incomplete: {e}") }

  if found.missed_weeks == 0 { 0 } else { 1 }
}
