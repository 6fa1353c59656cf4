// access PLANS HISTORY [--on DATE]
import cli
import io
import time
import ./describe
import ./history
import ./plans
import ./report

// Explains what a subscriber may use on each date, and why.
data Options {
  plans: cli.File,    // a JSON list of plans
  history: cli.File,  // a JSON list of one account's entries
  on: time.Date?,     // report as of this date, and not today in UTC
}

Options is cli.Cli { plans as "PLANS", history as "HISTORY", on as "--on DATE" }

fn main() -> u8 {
  options = cli.read<Options>("access") catch e { return cli.report(e) }
  plans_json = io.read(options.plans.path()) catch e { return io.report(2, "access: {e}") }
  history_json = io.read(options.history.path()) catch e { return io.report(2, "access: {e}") }

  catalog = plans.parse(plans_json) catch e { return io.report(1, "access: {options.plans}: {e}") }
  date = options.on else time.date(Clock.now())
  explained = report.explain(catalog, history.parse(history_json), date) catch e {
    return io.report(1, "access: {options.history}: {e}")
  }

  io.with_stdout(add => add(describe.text(explained))) catch e {
    return io.report(3, "access: the output is incomplete: {e}")
  }

  0
}
