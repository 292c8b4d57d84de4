// callout PLAN
//
// CALLOUT_URL says where the phone gateway is, and CALLOUT_TOKEN is its token.
import cli
import client
import io
import system
import tasks
import uuid
import ./callout { Callout }
import ./display { Display }
import ./gateway { Gateway }
import ./plan
import ./worker { Ending }

// Calls responders until every boat crew is complete.
data Options { plan: cli.File }

Options is cli.Cli { plan as "PLAN" }

table exit_code(ending: Ending) -> u8 {
  :all_crewed                  => 0
  :short                       => 1
  :unconfirmed or :interrupted => 3
}

fn complain(code: u8, message: Str) -> u8 {
  io.report(code, "callout: {system.unquoted_line(message)}")
}

fn run(options: Options) -> u8 {
  api = gateway.client_from_env() catch e { return complain(2, "{e}") }
  wanted = plan.parse(io.read(options.plan.path())) catch e { return complain(2, "{e}") }
  phones = Gateway.new(api, "{uuid.v4(Random.bytes(16))}")

  // The worker reports the gateway's failures itself.
  with Http = client.new_pool(quiet: true), Display = display.Backlog.new() {
    (ending, was_printed) = tasks.all(() => {
      result = worker.run(Callout.new(wanted), phones)
      Display.close()
      result
    }, display.print_all)

    if was_printed { exit_code(ending) } else { complain(3, "some of the output was lost") }
  }
}

fn main() -> u8 {
  options = cli.read<Options>("callout") catch e { return cli.report(e) }
  run(options)
}
