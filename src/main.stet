// The driver: reads one operation a line from standard input, and answers each.
import io
import streams
import ./refusal { Refusal }
import ./session { Session }
import ./takeoff

const flush_bytes = 1 << 16
const byte_order_mark = "\u{feff}"

type StderrFailed {}

// Returns whether any operation was refused.
fn run() -> Bool {
  // The reader's limit counts any mark and the line end, so the session checks the exact one.
  max_bytes = byte_order_mark.size + takeoff.max_line_bytes + "\r\n".size
  var lines = streams.LineReader.new(max_bytes), session = Session()
  loop {
    has_line = lines.next(() => {
      // A caller may be waiting for these answers before it sends more.
      flush(edit session)
      io.read_stdin_chunk()
    }) catch streams.LineTooLong(line) {
      session.refuse(line.number, Refusal { word: :limit })
      continue
    }

    if not has_line { break }
    unmarked = if lines.number == 1 { lines.line().strip_prefix(byte_order_mark) } else { none }
    session.answer(lines.number, unmarked else lines.line())
    if session.output.size >= flush_bytes { flush(edit session) }
  }

  flush(edit session)
  session.has_refused
}

fn flush(edit session: Session) {
  if not session.output.is_empty() { io.write_stdout(session.output) }
  if not session.errors.is_empty() and Stderr.write(session.errors) is :failed(_) {
    fail StderrFailed {}
  }

  session.output.clear()
  session.errors.clear()
}

fn main() -> u8 uses Env.args, Stdin, Stdout, Stderr {
  if not Env.args().is_empty() {
    io.print_error("usage")
    return 2
  }

  has_refused = run() catch _ {
    io.print_error("io")
    return 2
  }

  if has_refused { 1 } else { 0 }
}
