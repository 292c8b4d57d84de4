// callout PLAN
import cli
import io
import system
import ./plan

// Calls responders until every boat crew is complete.
data Options { plan: cli.File }

Options is cli.Cli { plan as "PLAN" }

fn main() -> u8 {
  options = cli.read<Options>("callout") catch e { return cli.report(e) }
  wanted = plan.parse(io.read(options.plan.path())) catch e {
    return io.report(2, "callout: {system.unquoted_line("{e}")}")
  }

  Console.print("{wanted.crews.size} crews, {wanted.roster.size} responders")
  0
}
