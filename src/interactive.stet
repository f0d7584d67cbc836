// The calculator at a terminal, with a menu of ellipsoids and a line editor that has history.
import io
import screen_io
import terminal
import extra/prompt
import extra/term_ui
import ./ellipsoid { Ellipsoid, Preset }
import ./session { Refusal, Session }

// Fails with `terminal.NoTerminal`, before it reads or prints anything, if it can't draw the menu.
pub fn run() {
  // A reply is printed just as the session worded it.
  claim before Console.print(printed) {
    last Session.run returned :text(said) and said == printed
      or last Session.summary returned summary and summary == printed
      or last Session.use_ellipsoid returned chosen and chosen == printed
  }

  claim never uses Stdout except [Console.print, terminal.prompt, screen_io.ScreenIo]

  var calculator = Session.new(), input = prompt.Input.new("> ", [])
  choose_ellipsoid(edit calculator, edit input)
  io.print_error("Type a latitude, or help for the other commands.")
  loop {
    entered = terminal.prompt(screen => with screen_io.ScreenIo = screen {
      input.read(complete: insert_space)
    })

    typed = match entered {
      :text(text) => text
      :interrupted => continue
      :eof => return
    }

    // A paste can hold several lines.
    for line in typed.lines() {
      reply = calculator.run(line) catch refusal {
        report(refusal)
        continue
      }

      match reply {
        :nothing => {}
        :text(text) => Console.print(text)
        :choose_ellipsoid => choose_ellipsoid(edit calculator, edit input)
        :quit => return
      }
    }
  }
}

// The editor takes Tab as a request to complete a word, and drops it if there's no completion. That
// would join the numbers on each side of it, so the one completion is always a space.
fn insert_space(before_cursor: Str) -> term_ui.Completions {
  term_ui.Completions { start: before_cursor.size, candidates: [" "] }
}

// Opens the menu, and applies what's chosen there.
fn choose_ellipsoid(edit calculator: Session, edit input: prompt.Input) {
  match ask_for_row(calculator.series.ellipsoid) {
    none => Console.print(calculator.summary())
    some(:listed(preset)) => {
      chosen = calculator.use_ellipsoid(preset.ellipsoid()) catch refusal {
        report(refusal)
        return
      }

      Console.print(chosen)
    }
    some(:other) => {
      io.print_error(
        "Add the semi-major axis in meters and the flattening, as in 6378137 1/298.257"
      )
      input.set_text("ellipsoid ")
    }
  }
}

// A row of the menu. `other` starts the command for an ellipsoid of the user's own.
type Row = listed(Preset) | other

fn all_rows() -> List<Row> { Preset.all.map(preset => Row.listed(preset)) + [Row.other] }

// What's typed is matched against the whole of a row's label, so it has nothing but names.
fn Row.label(self) -> Text {
  match self {
    :listed(preset) => preset.names()
    :other => "other"
  }
}

// A typed ellipsoid is named by its numbers, so it never equals a preset.
fn row_of(shape: Ellipsoid) -> Row {
  preset = Preset.all.first_where(listed => listed.ellipsoid() == shape) else return :other
  :listed(preset)
}

fn new_menu(rows: [Row], marked: Row) -> prompt.Menu {
  var menu = prompt.Menu.new("Ellipsoid", rows.map(row => row.label()))
  menu.height = rows.size
  menu.set_cursor(rows.find(marked) else panic("the menu has every row"))
  menu
}

// Runs the menu, which opens on the current ellipsoid. Returns none if it's closed with no choice.
fn ask_for_row(current: Ellipsoid) -> Row? {
  rows = all_rows()
  var menu = new_menu(rows, row_of(current))
  terminal.prompt(screen => with screen_io.ScreenIo = screen {
    index = menu.select() catch _ { none }  // Ctrl-C and Ctrl-D close the menu, as Esc does.
    row = rows[index else return none]
    if row is :listed(preset) { show_numbers(preset) }
    row
  })
}

// The numbers go where the menu is drawn, which is a terminal even if an output is redirected.
fn show_numbers(preset: Preset) { screen_io.ScreenIo.write("  {preset.numbers()}\n") }

fn report(refusal: Refusal) { io.print_error("refused: {refusal.message}") }
