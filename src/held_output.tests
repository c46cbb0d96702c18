import system { FakeStdout }

with Stdout, Console = FakeStdout.new(), Held = Backlog()

// Takes this many bytes of a draw, which a signal then cuts short.
type FillingStdout { room: Size }

FillingStdout is Stdout {
  forward write, flush

  fn write_unbuffered(self, data: [u8], more_ms: Int) -> Stdout.write_unbuffered {
    if data.size <= @room { return Stdout.write_unbuffered(data, more_ms) }
    Stdout.write(data[..@room])
    if @room == 0 { :canceled } else { :torn(@room) }
  }
}

test "what's held comes out once and in order, wherever a draw is cut short" {
  run_as_written()
  room = each(0..=8)
  answer = with Stdout = FillingStdout { room }, Stdout = HoldWrites {} {
    Stdout.write("held")
    expect Stdout.flush() is :done
    Stdout.write_unbuffered("draw", 0)
  }

  drawn = match answer {
    :done => 4
    :torn(written) => written
    else => 0
  }

  expect write_and_flush(Held.take_all()) is :done and Stdout.out == "held{"draw"[..drawn]}"
  expect drawn == max(room - 4, 0)
}
