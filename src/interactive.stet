// The calculator at a terminal, with a menu of ellipsoids and a line editor that has history.
import io
import screen_io
import terminal
import extra/prompt
import extra/term_ui
import ./ellipsoid { Preset }
import ./session { Refusal, Session }

// Fails with `terminal.NoTerminal`, before it reads or prints anything, if it can't draw the menu.
pub fn run() {
  // A reply is printed just as the session worded it.
  claim before Console.print(printed) {
    last Session.run returned :text(said) and said == printed
      or last Session.summary returned summary and summary == printed
      or last Session.use_ellipsoid returned chosen and chosen == printed
  }

  claim never uses Stdout except [Console.print, terminal.prompt, screen_io.ScreenIo]

  var calculator = Session.new(), input = prompt.Input.new("> ", [])
  choose_ellipsoid(edit calculator, edit input)
  io.print_error("Type a latitude, or help for the other commands.")
  loop {
    entered = terminal.prompt(screen => with screen_io.ScreenIo = screen {
      input.read(complete: insert_space)
    })

    typed = match entered {
      :text(text) => text
      :interrupted => continue
      :eof => return
    }

    // A paste can hold several lines.
    for line in typed.lines() {
      reply = calculator.run(line) catch refusal {
        report(refusal)
        continue
      }

      match reply {
        :nothing => {}
        :text(text) => Console.print(text)
        :choose_ellipsoid => choose_ellipsoid(edit calculator, edit input)
        :quit => return
      }
    }
  }
}

// The editor takes Tab as a request to complete a word, and drops it if there's no completion. That
// would join the numbers on each side of it, so the one completion is always a space.
fn insert_space(before_cursor: Str) -> term_ui.Completions {
  term_ui.Completions { start: before_cursor.size, candidates: [" "] }
}

// The menu's last row starts the command for an ellipsoid of the user's own, for them to finish.
fn choose_ellipsoid(edit calculator: Session, edit input: prompt.Input) {
  // What's typed is matched against the whole of a row, so a row has nothing but names.
  rows = Preset.all.map(preset => preset.names()) + ["other"]
  var menu = prompt.Menu.new("Ellipsoid", rows)
  menu.height = rows.size

  // A typed ellipsoid is named by its numbers, so it never equals a preset.
  current = Preset.all.find_where(preset => preset.ellipsoid() == calculator.series.ellipsoid)
  menu.set_cursor(current else rows.size - 1)
  choice = terminal.prompt(screen => with screen_io.ScreenIo = screen {
    row = menu.select() catch _ { none }  // Ctrl-C and Ctrl-D close the menu, as Esc does.

    // The numbers go where the menu is drawn, which is a terminal even if an output is redirected.
    if Preset.all.get(try row) is some(preset) {
      screen_io.ScreenIo.write("  {preset.numbers()}\n")
    }

    row
  })

  index = choice else {
    Console.print(calculator.summary())
    return
  }

  if Preset.all.get(index) is some(preset) {
    chosen = calculator.use_ellipsoid(preset.ellipsoid()) catch refusal {
      report(refusal)
      return
    }

    Console.print(chosen)
  } else {
    io.print_error("Add the semi-major axis in meters and the flattening, as in 6378137 1/298.257")
    input.set_text("ellipsoid ")
  }
}

fn report(refusal: Refusal) { io.print_error("refused: {refusal.message}") }
