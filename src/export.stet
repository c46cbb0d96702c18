// The key that writes the procedure to a text file, and asks before it replaces one.
import io
import extra/term_ui as ui
import ./app { App }
import ./message { Message }
import ./procedure
import ./unsaved

pub data Paths { plan: Path, procedure: Path }

pub fn handle_keys(edit app: App, paths: Paths) {
  if app.page is :procedure and ui.is_pressed(:char('w')) {
    write(edit app, paths, may_replace: false)
  }

  if app.is_confirming_export {
    ui.dialog("replace", "Replace the file?", () => {
      ui.text("{paths.procedure.display()} is already there.")
      if ui.is_pressed(:char('y'), help: "replace it") { write(edit app, paths, may_replace: true) }
      if ui.is_pressed(:escape, help: "keep it") or ui.is_pressed(:char('n')) {
        app.is_confirming_export = false
      }

      ui.key_help()
    })
  }
}

fn write(edit app: App, paths: Paths, may_replace: Bool) {
  // A file is only replaced with the user's consent.
  claim if not may_replace { io.save never called }

  // The plan is never the file that's replaced, and only a file that was just made is removed.
  claim before io.save(path, _, _) { last io.is_same_file(path, paths.plan) returned false }
  claim before io.remove(path, _) { io.save_new(path, _, _) returned _ }
  claim never uses files except [
    io.is_same_file,
    io.stat,
    unsaved.is_linked_from,
    io.save,
    io.save_new,
    io.remove,
  ]

  // No other file is touched.
  claim before io.save(path, _, _) { path == paths.procedure }
  claim before io.save_new(path, _, _) { path == paths.procedure }

  // Unsaved work is only replaced under its own name.
  claim before io.save(path, _, _) { last unsaved.is_linked_from(path) returned false }

  // What's written is the procedure of the plan that's on the screen.
  spec shown = procedure.numbered((old app).analysis.value)
  claim before io.save(_, written, _) { written == shown }
  claim before io.save_new(_, written, _) { written == shown }

  app.is_confirming_export = false
  app.message = none
  text = procedure.numbered(app.analysis.value)
  {
    if io.is_same_file(paths.procedure, paths.plan) { return refuse_the_plan(edit app) }

    if may_replace {
      // A link to a missing file can't be told apart from a plan that has no file yet.
      if io.stat(paths.procedure) is none and io.stat(paths.plan) is none {
        return refuse(edit app, "that link may lead to the plan, which has no file yet.")
      }

      if unsaved.is_linked_from(paths.procedure) {
        return refuse(edit app, "that link leads to unsaved work. Choose another file with --out.")
      }

      io.save(paths.procedure, text)
    } else {
      io.save_new(paths.procedure, text, wait: 1s)

      // A plan that's yet to be saved has no file, so only now can the two names be compared.
      if io.is_same_file(paths.procedure, paths.plan) {
        io.remove(paths.procedure)
        return refuse_the_plan(edit app)
      }
    }

    app.message = Message {
      tone: :news,
      rest: "Wrote the procedure to {paths.procedure.display()}.",
    }
  } catch e {
    if e.reason is :exists { app.is_confirming_export = true } else { refuse(edit app, "{e}") }
  }
}

fn refuse_the_plan(edit app: App) {
  refuse(edit app, "that file is the plan. Choose another with --out.")
}

fn refuse(edit app: App, reason: Str) {
  app.message = Message { tone: :refusal, rest: "Not written: {reason}" }
}
