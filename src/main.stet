// trial-order FILE [--out TEXT_FILE | --print]
//
// Plans the order in which a trial tests its questions, on the terminal. The plan is saved in FILE
// as it changes.
import cli
import io
import sockets
import system
import tasks
import terminal
import ./analysis { Analysis }
import ./export { Paths }
import ./held_output
import ./options { Options }
import ./plan { Plan }
import ./plan_file { PlanFile }
import ./plan_format
import ./procedure
import ./saving { State, Unsaved, save_last }
import ./unsaved
import ./view_loop { run_view }

// The plan, unsaved work and the procedure are each written in one place, which has its own claims.
claim never uses files except [files.read, PlanFile.save, unsaved.keep, export.write]

// How long the program has to finish after a signal such as SIGTERM.
const time_to_stop = 5s

fn main() -> u8 {
  options = cli.read<Options>("trial-order") catch e { return cli.report(e) }
  (file, opened) = plan_file.open(options.file.path()) catch problem {
    return report(problem.reason)
  }

  if options.print { return print_procedure(opened) }

  // These are caught through all of `edit_plan`'s steps, and not just while the screen is up.
  (exit_code, received) = sockets.until_signal([:hup, :int, :quit, :term], time_to_stop, () => {
    edit_plan(file, opened else Plan(), options.paths())
  })

  // Last of all, a run that a signal stopped exits by that signal, once main has returned.
  if received is some(signal) { Signals.exit_with_signal(signal) }
  exit_code
}

// However a run ends, it takes these steps in this order. The save comes before anything that could
// block on a frozen terminal, since after a signal the program is killed at `time_to_stop`.
fn edit_plan(take file: PlanFile, take opened: Plan, paths: Paths) -> u8 {
  // The work is saved however the view ended, and a run never ends quietly with it unsaved.
  claim after run_view(_, _, _) returned _ { save_last called }
  claim after save_last(_, _) returned some(work) {
    any report_unsaved(told, _) returned code { identical(told, work) and result == code }
  }

  var state = State(file, opened, paths.plan), unsaved_work: Unsaved? = none
  exit_code: u8 = {
    (ending, _) = terminal.full_screen(time_to_stop, screen => {
      // 1. The view ends, at q, Ctrl-C, a signal or the end of the input. What it writes to tidy
      //    the screen is held back.
      (view_ending, held) = run_view(edit state, paths, screen)

      // 2. The plan is saved, or else kept in a new file. A signal mustn't cancel that.
      unsaved_work = tasks.uncanceled(forever, () => save_last(edit state, paths.plan))

      // 3. What was held is written, and `full_screen` puts the terminal back. Both can block.
      _ = held_output.write_and_flush(held)
      view_ending
    })

    match ending {
      :quit => 0
      :interrupted => 130  // as a shell reports Ctrl-C
    }
  } catch e {
    report("can't use the terminal: {e}")
  }

  // 4. Unsaved work is reported, even if step 3 failed. Any sooner, the report would vanish with
  //    the full screen.
  if unsaved_work is some(work) { report_unsaved(work, state.app.analysis.plan) } else { exit_code }
}

fn report_unsaved(work: Unsaved, last_plan: Plan) -> u8 {
  // Nobody may be left to read what's printed, so that's only for when no file can be written.
  claim result == 1 and report called and (work.kept_in is none) == (Console.print called)

  if work.kept_in is some(kept) {
    return report("can't save the plan, so it's in {kept.display()} instead: {work.problem.reason}")
  }

  Console.print(plan_format.encode(last_plan).trim_end())
  report("can't save the plan, so it's printed above: {work.problem.reason}")
}

fn print_procedure(take opened: Plan?) -> u8 {
  saved = opened else return report("there's no such plan")
  Console.print(procedure.numbered(Analysis(saved)).trim_end())
  0
}

fn report(problem: Str) -> u8 { io.report(1, "trial-order: {system.unquoted_line(problem)}") }
