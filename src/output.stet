// Stands between the program and its two streams, so that lines can be kept back for a while.
import system { LogRecord }

pub type Line = printed(Text) | logged(LogLine)

// Nothing is written until each `pause` has had its `resume`.
pub port Output {
  post(line: Line)
  pause()
  resume()
}

// What's printed or logged is kept back until this is dropped.
pub unique type Silence {} cleanup Output.resume()

pub fn silence() -> Silence {
  Output.pause()
  Silence {}
}

pub shared type Outbox { pauses: Size = 0, kept: List<Line> = [] }

pub fn Outbox.new() -> Outbox { Outbox {} }

pub Outbox is Output {
  fn post(edit self, line: Line) {
    @kept.push(line)
    @send()
  }

  fn pause(edit self) { @pauses += 1 }

  fn resume(edit self) {
    @pauses -= 1
    @send()
  }
}

fn Outbox.send(edit self) {
  if @pauses > 0 { return }
  for line in replace(edit @kept, []) {
    match line {
      :printed(text) => Console.print(text)
      :logged(text) => Log.line(text)
    }
  }

  // Otherwise it would be written at the next file call, which may be during a silence.
  _ = Stdout.flush()
}

pub data Printer {}

pub Printer is Console {
  fn print(self, text: Str) { Output.post(:printed(text)) }
  fn line(self, text: LogLine) { Output.post(:printed("{text}")) }
}

pub data Logger {}

pub Logger is Log {
  fn line(self, text: LogLine) { Output.post(:logged(text)) }
  fn record(self, record: LogRecord) { Output.post(:logged("{record}")) }
  forward is_enabled
}
