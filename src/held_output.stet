// Keeps the screen from blocking on a terminal that has stopped taking output.
//
// An ordinary write blocks the whole program, even after a signal. term_ui and std/terminal use one
// to finish a draw, and to tidy the screen or set it up again. Here its bytes are held instead,
// until the next draw, whose wait a signal can end, or until the last save is over.
import screen_io { ScreenIo }
import system { Stdout }

pub type Backlog { bytes: List<u8> = [], is_suspending: Bool = false }

pub fn Backlog.new() -> Backlog { Backlog {} }

fn Backlog.add(edit self, bytes: [u8]) { @bytes.extend(bytes) }

fn Backlog.put_back(edit self, bytes: [u8]) { @bytes = concat([bytes, @bytes]) }

fn Backlog.take_all(edit self) -> List<u8> { replace(edit @bytes, []) }

fn Backlog.set_suspending(edit self, is_so: Bool) { @is_suspending = is_so }

fn Backlog.may_flush(self) -> Bool { @is_suspending }

pub shared port Held = Backlog { add, put_back, take_all, set_suspending, may_flush }

pub data HoldWrites {}

pub HoldWrites is Stdout {
  fn write(self, data: [u8]) { Held.add(data) }

  fn flush(self) -> Stdout.flush {
    if Held.may_flush() { write_and_flush(Held.take_all()) } else { :done }
  }

  // A draw that's cut short gets no more time, which would come out of the last save's.
  fn write_unbuffered(self, data: [u8], _more_ms: Int) -> Stdout.write_unbuffered {
    held = Held.take_all()
    answer = Stdout.write_unbuffered(concat([held, data]), 0)
    match answer {
      :done => {}
      :torn(written) if written > held.size => return :torn(written - held.size)
      :torn(written) => {
        Held.put_back(held[written..])
        return :canceled
      }
      :failed(_) | :timed_out | :canceled | :malformed => Held.put_back(held)
    }

    answer
  }
}

// Lets Ctrl-Z give the shell its screen back, which has to reach the terminal before the program
// stops. Its Stdout has to be HoldWrites, so that it can wait for what's held.
pub data WaitToSuspend {}

pub WaitToSuspend is ScreenIo {
  forward size, palette, is_full_screen, hold, release, draw, write, read, wait_for_resize

  // term_ui has just tidied the screen, so this waits until the terminal has taken that.
  fn suspend(self) -> ScreenIo.suspend {
    match Stdout.write_unbuffered([], 0) {
      :done => {
        // std/terminal flushes once, just before it stops. What it writes at `fg` is held as usual.
        Held.set_suspending(true)
        answer = ScreenIo.suspend()
        Held.set_suspending(false)
        answer
      }
      :timed_out | :canceled => :canceled
      :torn(_) | :failed(_) | :malformed => :unavailable
    }
  }
}

// This blocks for as long as the terminal is frozen.
pub fn write_and_flush(held: [u8]) -> Stdout.flush {
  Stdout.write(held)
  Stdout.flush()
}
