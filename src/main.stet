// The radio: reads a line, hands it to the visit, and prints the reply.
import cli
import io
import settings
import terminal
import unix { Terminal }
import ./logbook
import ./screen { Style }
import ./visit { Visit }
import ./voice { Line }

// Keep an astronaut company by radio while she recovers her father's soup. Type a line to talk to
// her, help for a hint, or bye to sign off.
data Options {}

Options is cli.Cli

const narrowest = 20
const widest = 78

fn style() -> Style {
  if not Terminal.is_terminal(:output) { return Style {} }

  columns = if Terminal.size(:output) is :ok(reported, _) and reported > 0 { reported } else { 80 }
  Style {
    has_color: terminal.palette(:output) is :ansi256 | :true_color,
    width: (columns - 1).clamp(narrowest, widest),
  }
}

fn show(visit: Visit, reply: [Line]) {
  layout = style()
  var text = "\n"
  for line in reply {
    for row in layout.rows(line) { text.add("{row}\n") }
  }

  if not visit.is_over { text.add("\n{layout.strip(visit.cabin, visit.mood)}\n\n") }
  if not visit.is_over and Terminal.is_terminal(:input) and Terminal.is_terminal(:output) {
    text.add("You:  ")
  }

  io.write_stdout(text)
}

fn talk() {
  // Nothing is shown until the visit that it comes from has been saved.
  claim before show(shown, _) {
    last logbook.save(_, saved) returned _ and saved == shown.logbook()
  }

  claim never uses Console except [show]

  home = logbook.folder()
  _lock = logbook.reserve(home)
  var visit = Visit.new(logbook.load(home)), input = io.stdin()
  var reply = visit.open()
  loop {
    // Saving comes first, so she never says that a thing is forgotten while it's still on disk.
    logbook.save(home, visit.logbook())
    show(visit, reply)
    if visit.is_over { return }
    reply = if input.read_line() is some(line) {
      visit.hear(line.utf8_lossy())
    } else {
      visit.close()
    }
  }
}

fn main() -> u8 {
  _ = cli.read<Options>("soup") catch e { return cli.report(e) }
  talk() catch e {
    return match e {
      logbook.Problem(:in_use) => io.report(1, "soup: Ines is already on another call")
      logbook.Problem(:damaged) => io.report(
        1,
        "soup: soup/logbook.json in your state folder can't be read. Move it away to start afresh",
      )
      io.Error(reason) => io.report(1, "soup: {reason}")
      settings.Invalid(reason) => io.report(2, "soup: {reason}")
    }
  }

  0
}
