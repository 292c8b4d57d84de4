// callout [PLAN] --state FOLDER [--call-off | --revise]
//
// CALLOUT_URL says where the phone gateway is, and CALLOUT_TOKEN is its token.
import cli
import client
import file_details
import io
import sockets
import system
import tasks
import uuid
import ./callout { Callout }
import ./dispatcher
import ./display { Display }
import ./folder { Folder }
import ./gateway { Gateway }
import ./handover
import ./outbox
import ./plan { Plan }
import ./reviser
import ./revision
import ./round
import ./worker { Ending }

// The outbox is only filled by the function that saves first.
claim never uses outbox.Outbox.offer except [worker.Worker.save_and_send]

// These only happen where worker.stet's claims say that they may.
claim never uses Callout.note_told except [worker.Worker.note_receipt]
claim never uses Callout.take_back_recall except [worker.Worker.take_back_recalls]
claim never uses Callout.dispatch except [worker.Worker.work]

// A crew is only given up if it's hopeless, or is called off.
claim never uses Callout.give_up except [
  dispatcher.give_up_hopeless_crews,
  round.call_off,
  revision.call_off,
]

claim never uses round.call_off except [worker.Worker.work]

// No callout is begun or revised with a named pilot who lacks the skill, or a way to the jetty.
claim before Callout.new(_, wanted) { wanted.names_able_pilots() }
claim before reviser.revise(_, wanted) { wanted.names_able_pilots() }

// A folder's name may come to mean another, so files are only changed through one that's open.
claim never uses files except [
  files.read,
  io.make_private_folders,
  io.Folder.open_to_edit,
  io.Folder.lock,
  io.Folder.open_to_write,
  io.Folder.save,
  io.Folder.rename,
  io.Folder.remove,
  io.File.lock,
  file_details.set_metadata,
]

// Calls responders until every boat crew is complete.
data Options {
  plan: cli.File?,  // the crews and the roster, which can be left out to resume
  state: cli.File,  // where this callout is saved
  call_off: Bool,   // stand down everyone who hasn't been dispatched, and end
  revise: Bool,     // make PLAN the callout's plan, even while it runs
}
  where not (revise and call_off), "--revise can't go with --call-off",
    plan is none or not call_off, "--call-off takes no plan",
    plan is not none or not revise, "--revise needs a PLAN"

Options is cli.Cli { plan as "PLAN", state as "--state FOLDER" }

data CannotStart { reason: Text }

fn complain(code: u8, message: Str) -> u8 {
  io.report(code, "callout: {system.unquoted_line(message)}")
}

fn read_plan(file: cli.File) -> Plan {
  source = io.read(file.path()) catch e { fail CannotStart { reason: "{e}" } }
  plan.parse(source) catch e { fail CannotStart { reason: "{file}: {e}" } }
}

fn start_or_resume(options: Options) -> (Callout, Folder) {
  // A run that's given a plan goes by that very plan.
  claim if succeeds and options.plan is not none {
    any read_plan returned given { result.0.latest_plan() == given }
  }

  // A saved callout is resumed as it is, unless it's given a plan other than its latest.
  claim every Folder.load returned loaded {
    if loaded is some(was) {
      is_its_plan = every read_plan returned given { given == was.latest_plan() }
      if is_its_plan { succeeds and identical(result.0, was) } else { fails }
    }
  }

  wanted = if options.plan is some(file) { read_plan(file) } else { none }
  var store = folder.open(options.state.path()) catch e { fail CannotStart { reason: "{e}" } }
  saved = store.load() catch e {
    fail CannotStart { reason: "can't read the callout in {options.state}: {e}" }
  }

  state = saved else {
    given = wanted else fail CannotStart { reason: "{options.state} has no callout to resume" }
    given.check_pilots_are_able() catch e { fail CannotStart { reason: "{e}" } }
    return (Callout.new("{uuid.v4(Random.bytes(16))}", given), store)
  }

  if wanted is some(given) and given != state.latest_plan() {
    fail CannotStart { reason: "{options.state} has a callout with another plan" }
  }

  (state, store)
}

const unfinished =
  "People may be waiting, so run it again with the same --state, to resume or --call-off."

const displaced =
  "People may be waiting, so run it again with --state set to wherever this callout is now."

fn run(options: Options) -> u8 {
  api = gateway.client_from_env() catch e { return complain(2, "{e}") }
  (state, opened) = start_or_resume(options) catch e { return complain(2, e.reason) }
  var store: Folder? = opened
  phones = Gateway.new(api, state.id)

  // The worker reports the gateway's failures itself.
  with Http = client.new_pool(quiet: true), Display = display.Backlog.new() {
    (ending, was_printed) = tasks.all(() => {
      owned = store.take() else panic("the worker only starts once")
      result = worker.run(state, owned, phones, options.call_off)
      Display.close()
      result
    }, display.print_all)

    code: u8 = match ending {
      :all_crewed => 0
      :short | :revised => 1
      :unconfirmed => 3
      :interrupted => return complain(3, "stopped. {unfinished}")
      :cannot_save(reason, is_displaced) => {
        complain(3, "can't save: {reason}. {if is_displaced { displaced } else { unfinished }}")
      }
    }

    if was_printed { code } else { complain(3, "some of the output was lost") }
  }
}

fn revise(options: Options) -> u8 {
  file = options.plan else panic("--revise has a plan")
  wanted = read_plan(file) catch e { return complain(2, e.reason) }
  wanted.check_pilots_are_able() catch e { return complain(2, "the revision is refused: {e}") }
  verdict = reviser.revise(options.state.path(), wanted) catch e {
    return complain(3, "the revision may not have been saved: {e.reason}. It's safe to repeat it.")
  }

  match verdict {
    :refused(reason) => complain(2, "the revision is refused: {reason}")
    :saved(lines, needs_resuming) => {
      advice = if needs_resuming { "{handover.no_run}\n" } else { "" }
      io.write_stdout("{lines.join("\n")}\n{advice}") catch _ {
        return complain(3, "the revision was saved, but its output was lost")
      }

      0
    }
  }
}

fn main() -> u8 {
  options = cli.read<Options>("callout") catch e { return cli.report(e) }
  if options.revise { return revise(options) }
  (code, received) = sockets.until_signal([:int, :term, :hup], 5s, () => run(options))
  if received is some(signal) { Signals.exit_with_signal(signal) }
  code
}
