// Runs the view on the terminal, through providers that mend two of term_ui's ways: it blocks on a
// frozen terminal, and it takes an Esc and a quick key for one.
import screen_io { ScreenIo }
import system { Stdout }
import terminal
import extra/term_ui as ui
import ./export { Paths }
import ./held_output { Backlog, Held, HoldWrites, WaitToSuspend }
import ./quick_escape { Keyboard, SeparateEscape }
import ./saving { State }
import ./view

// The mouse is left to the terminal, so that text can be selected and copied.
const screen_options = ui.Options { theme: view.theme, uses_mouse: false }

// Returns how the view ended, and the output that has yet to be written.
pub fn run_view(edit state: State, paths: Paths, screen: terminal.Screen) -> (ui.Ending, List<u8>) {
  // A provider's own calls go to the providers above it here, which is why their order matters.
  // These two keep the state of those below.
  with Held = Backlog(), Keyboard = quick_escape.Input() {
    // HoldWrites comes before the screen, or the screen's writes would pass it by and could block.
    with Stdout = HoldWrites {}, ScreenIo = screen.io() {
      // These wrap the screen, for Ctrl-Z and for reading keys, so they come after it.
      with ScreenIo = WaitToSuspend {}, ScreenIo = SeparateEscape {} {
        ending = handle_events(edit state, paths)
        (ending, Held.take_all())
      }
    }
  }
}

fn handle_events(edit state: State, paths: Paths) -> ui.Ending {
  ui.run(edit state, screen_options, (edit draft, edit provider) => with ui.View = edit provider {
    view.show(edit draft.app)
    export.handle_keys(edit draft.app, paths)
    draft.autosave()
  })
}
