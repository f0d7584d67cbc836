// These tests run the real main on a simulated machine.
import extra/tui
import server/scenarios { CommandResult, HostProcess, becomes_true, run_command, start_command }
import ./ellipsoid { Preset }

fn with_tool(scene: fn()) { scenarios.run(main, autostart: false, scene) }

const arc_at_45 = """
  arc 4984944.37797803 m at 45°00'00.0000000"N on WGS 84
    order 4, truncation ≤ 0.0000015 m, rounding ≤ 0.0000032 m

  """

test "piped lines are answered, up to quit" with scenarios {
  with_tool(() => {
    expect run_command("") == CommandResult {}
    expect run_command("", input: "\n45\r\n45 0 0 N")
      == CommandResult { stdout: arc_at_45.repeat(2) }
    expect run_command("", input: "45\nquit\n46\n") == CommandResult { stdout: arc_at_45 }
    expect run_command("", input: "ellipsoid\n").stdout.lines()
      == ellipsoid.preset_rows().map(row => row[..])
    expect run_command("", input: "ellipsoid\n").stdout
      .contains("\nairy           Airy 1830            a = 6377563.396 m, f = 1/299.3249646\n")
  })
}

test "the README's piped example" with scenarios {
  with_tool(() => {
    run = run_command("", input: "ellipsoid clarke1866\n39 13 26.686 N\ndistance 5000000\n")
    expect run.exit_code == 0 and run.stdout == """
      Clarke 1866, order 4: truncation ≤ 0.000003 m everywhere
      arc 4343172.22133172 m at 39°13'26.6860000"N on Clarke 1866
        order 4, truncation ≤ 0.0000013 m, rounding ≤ 0.0000032 m
      latitude 45°08'14.7478512"N (45.13742995867°) at 5000000 m on Clarke 1866
        order 4, truncation ≤ 4.9e-8" (0.0000015 m), rounding ≤ 1.1e-7" (0.0000032 m)

      """
  })
}

test "a piped answer comes with its verdict" with scenarios {
  with_tool(() => {
    expect run_command("", input: "tolerance 1e-6\n45\n").stdout
      .ends_with("{arc_at_45}  doesn't meet the tolerance of 0.000001 m; try raise\n")
  })
}

test "a refused line is named, the rest are answered, and the exit code is 1" with scenarios {
  with_tool(() => {
    expect run_command("", input: "\n45 0 60\n45\n") == CommandResult {
      exit_code: 1,
      stdout: arc_at_45,
      stderr: "meridian: line 2: seconds must be below 60\n",
    }

    expect run_command("", input: ['4', '5', 0xb0]).exit_code == 1
  })
}

test "quit keeps an earlier refusal's exit code, and no later line is refused" with scenarios {
  with_tool(() => {
    expect run_command("", input: "91\nquit\n92\n") == CommandResult {
      exit_code: 1,
      stderr: "meridian: line 1: a latitude must be within 90 degrees of the equator\n",
    }
  })
}

test "a refused grid or northing changes nothing, and the exit code is 1" with scenarios {
  refused = [
    "northing 5",
    "grid 91",
    "grid 49 60",
    "grid 49, 9996",
    "grid 49, 0.89",
    "grid 49, , 5",
    "grid 0, 0.9996, 500,000",
    "grid 0, 1, 5 km",
    "grid 0, 1, 12756275",
  ]
  with_tool(() => {
    run = run_command("", input: "{refused.join("\n")}\n45\n")
    expect run.exit_code == 1 and run.stdout == arc_at_45
    expect run.stderr.lines().size == refused.size
  })
}

test "a refusal leaves angles packed, and the exit code is 1" with scenarios {
  refused = ["45.6", "45.306", "90.0001", "-45.3 S", "grid 49.75", "angles", "angles grads"]
  with_tool(() => {
    run = run_command("", input: "angles packed\n{refused.join("\n")}\n45.3\n")
    expect run.exit_code == 1 and run.stderr.lines().size == refused.size
    expect run.stdout == """
      WGS 84, order 4: truncation ≤ 0.0000029 m everywhere
        angles packed
      arc 5040512.70951686 m at 45°30'00.0000000"N on WGS 84
        order 4, truncation ≤ 0.0000015 m, rounding ≤ 0.0000032 m

      """
  })
}

test "a second column never unpacks a latitude or an origin" with scenarios {
  refused = [
    "45.30155 0",
    "45.30155\t0.000",
    "45.0000 30",
    "-45.3 0 0",
    "45.3:0",
    "45.3°0",
    "45.30155 0 N",
    "grid 49.3 0",
  ]
  with_tool(() => {
    run = run_command("", input: "angles packed\n{refused.join("\n")}\n45.30155 N\n")
    expect run.stdout == """
      WGS 84, order 4: truncation ≤ 0.0000029 m everywhere
        angles packed
      arc 5040991.23581059 m at 45°30'15.5000000"N on WGS 84
        order 4, truncation ≤ 0.0000015 m, rounding ≤ 0.0000032 m

      """
    expect run.exit_code == 1 and run.stderr.count("while angles are packed") == refused.size
  })
}

test "each answer comes before the next line is read" with scenarios {
  with_tool(() => {
    process = start_command("")
    process.type_text("45\n")
    expect becomes_true(1s, () => process.stdout() == arc_at_45)
    process.close_input()
    expect process.wait_for_exit(1s) == 0
  })
}

test "it takes no arguments but --help" with scenarios {
  with_tool(() => {
    expect run_command("--help").stdout.contains("usage")
    expect run_command("45").exit_code == 2
  })
}

// What a terminal sends for each key.
const enter = "\r"
const alt_enter = "\u{1b}\r"
const escape = "\u{1b}"
const up = "\u{1b}[A"
const down = "\u{1b}[B"
const left = "\u{1b}[D"
const ctrl_c = "\u{3}"
const ctrl_d = "\u{4}"
const ctrl_l = "\u{c}"

// What it sends for a bracketed paste.
fn pasted(text: Str) -> Text { "\u{1b}[200~{text}\u{1b}[201~" }

fn screen(process: HostProcess) -> Text {
  var pane = tui.Pane.new(80, 24, 0)
  _ = pane.push(process.terminal_output().bytes)
  pane.frame(0).text()
}

// Types the keys, and waits for the screen to show the text.
fn press(process: HostProcess, keys: Str, expected: Str) {
  process.type_text(keys)
  expect becomes_true(1s, () => screen(process).contains(expected))
}

// Only the open menu shows every ellipsoid at once.
fn wait_for_menu(process: HostProcess) {
  expect becomes_true(1s, () => Preset.all.all(preset => screen(process).contains(preset.title)))
}

fn open_menu(process: HostProcess) {
  process.type_text("ellipsoid{enter}")
  wait_for_menu(process)
}

fn start_at_menu() -> HostProcess {
  process = start_command("", has_terminal: true)
  wait_for_menu(process)
  process
}

// Gets past the opening menu, on WGS 84.
fn start_at_prompt() -> HostProcess {
  process = start_at_menu()
  press(process, enter, "WGS 84, order 4")
  process
}

test "a terminal has a menu of ellipsoids, and a history of lines" with scenarios {
  with_tool(() => {
    process = start_at_menu()
    press(process, "{down}{enter}", "GRS 80, order 4")
    press(process, "45{enter}", "45°00'00.0000000\"N on GRS 80")
    open_menu(process)
    press(process, "bessel{enter}", "Bessel 1841, order 4")
    press(process, "{up}{up}{enter}", "45°00'00.0000000\"N on Bessel 1841")
    press(process, "91{enter}", "refused: a latitude must be within 90 degrees")
    process.type_text("quit{enter}")
    expect process.wait_for_exit(1s) == 0
  })
}

test "what isn't a name chooses nothing at the menu" with scenarios {
  typed = each("WGS 1972", "grs67", "6378137 1/297", "45")
  with_tool(() => {
    process = start_at_menu()
    press(process, typed, "{typed}  0/11")
    process.type_text(enter)
    expect not becomes_true(1s, () => screen(process).contains("Type a latitude"))
    press(process, escape, "WGS 84, order 4")
  })
}

test "the menu matches scattered letters, even those of a name that isn't listed" with scenarios {
  (typed, title) = each(("c66", "Clarke 1866"), ("etrs89", "Everest 1830 (1937)"))
  with_tool(() => press(start_at_menu(), typed + enter, "{title}, order 4"))
}

fn has_in_order(names: Str, typed: Str) -> Bool {
  var found = 0
  for letter in names.lower_ascii().bytes {
    if typed.get(found) == letter { found += 1 }
  }

  found == typed.size
}

type Picks = List<u8> where 1 <= it.size <= 4

// What's typed is picked from all that's known of one ellipsoid: its names and its numbers.
test "the menu offers just the rows whose names match" (preset: Preset, picks: Picks)
    with scenarios {
  known = "{preset.name}{preset.title}{preset.axis}1/{preset.inverse_flattening}"
  letters = known.lower_ascii().replace(" ", "")
  typed = picks.map(pick => "{Char(letters[Int(pick) % letters.size])}").join("")
  names = Preset.all.map(listed => "{listed.name} {listed.title}") + ["other"]
  with_tool(() => {
    press(start_at_menu(), typed, "{typed}  {names.count(name => has_in_order(name, typed))}/11")
  })
}

test "each ellipsoid is chosen by either name, and the terminal has shown its numbers"
    with scenarios {
  preset = each(Preset.all)
  typed = each(preset.name, preset.title, preset.title.lower_ascii())
  with_tool(() => {
    process = start_at_menu()
    press(process, "{typed}{enter}", "{preset.title}, order 4")
    expect process.terminal_output()
      .contains("a = {preset.axis} m, f = 1/{preset.inverse_flattening}")
  })
}

test "Enter alone at the menu keeps a listed ellipsoid's numbers as they were typed"
    with scenarios {
  with_tool(() => {
    process = start_at_prompt()
    press(process, "ellipsoid 6378206.4 1/294.9786982139058{enter}ellipsoid{enter}", "> other")
    press(
      process,
      "{enter}{ctrl_c}grid{enter}",
      "> grid\na = 6378206.4 m, f = 1/294.9786982139058, order 4",
    )
  })
}

test "the menu opens on the current ellipsoid, or on other if its numbers were typed"
    with scenarios {
  with_tool(() => {
    process = start_at_prompt()
    press(process, "ellipsoid airy{enter}", "Airy 1830, order 4")
    open_menu(process)
    press(process, "{enter}45{enter}", "arc 4984583.20262650 m at 45°00'00.0000000\"N on Airy 1830")
    press(process, "ellipsoid 3396190 1/169.894{enter}", "f = 1/169.894, order 4")
    press(process, "ellipsoid{enter}", "> other")
    press(process, enter, "Add the semi-major axis")
    press(process, "1000 1/4{enter}", "a = 1000 m, f = 1/4, order 4")
  })
}

// The ways to set an ellipsoid. Even a listed one's numbers are the user's own when they're typed.
type Choice = at_menu(Preset) | by_name(Preset) | by_numbers(Preset)
type Choices = List<Choice> where it.size <= 3

test "Enter alone at the menu never changes the ellipsoid" (choices: Choices) with scenarios {
  with_tool(() => {
    process = start_at_prompt()
    for choice in choices {
      (keys, name) = match choice {
        :at_menu(preset) => ("ellipsoid{enter}{preset.name}{enter}", "{preset.title}")
        :by_name(preset) => ("ellipsoid {preset.name}{enter}", "{preset.title}")
        :by_numbers(preset) =>
          ("ellipsoid {preset.axis} 1/{preset.inverse_flattening}{enter}", preset.numbers())
      }

      // Ctrl-L clears the screen of earlier replies, and Ctrl-C drops any command that's begun.
      process.type_text(keys + ctrl_l)
      open_menu(process)
      process.type_text("{enter}{ctrl_c}45{enter}")

      // A long name wraps, so the screen's rows are joined.
      expect becomes_true(
        1s,
        () => screen(process).replace("\n", "").contains("N on {name}  order"),
      )
    }
  })
}

test "the order and the tolerance outlast the menu" with scenarios {
  (keys, name) = each((escape, "GRS 80"), ("airy{enter}", "Airy 1830"))
  with_tool(() => {
    process = start_at_menu()
    press(process, "{down}{enter}", "GRS 80, order 4")
    press(process, "tolerance 0.001{enter}", "  meets the tolerance of 0.001 m")
    press(process, "order 2{enter}", "  doesn't meet the tolerance of 0.001 m")
    open_menu(process)
    process.type_text(keys)
    expect becomes_true(1s, () => screen(process).count("doesn't meet") == 2)
    press(process, "45{enter}", "on {name}\n  order 2,")
    expect screen(process).count("doesn't meet") == 3
  })
}

test "packed angles outlast the menu, whose reply names them" with scenarios {
  keys = each(escape, "airy{enter}")
  with_tool(() => {
    process = start_at_prompt()
    press(process, "angles packed{enter}", "everywhere\n  angles packed")
    open_menu(process)
    process.type_text(keys)
    expect becomes_true(1s, () => screen(process).count("everywhere\n  angles packed") == 2)
    press(process, "45.3{enter}", " at 45°30'00")
  })
}

test "the menu refuses an ellipsoid that's too small for the grid, and carries on" with scenarios {
  with_tool(() => {
    process = start_at_prompt()
    press(process, "grid 0, 1, 12756274{enter}", "N, 1, 12756274 m")
    open_menu(process)
    press(process, "airy{enter}", "refused: the grid's false northing would be over twice")
    press(process, "order 5{enter}", "WGS 84, order 5")
    open_menu(process)
    press(process, "krassovsky{enter}", "Krassovsky 1940, order 5")
    expect screen(process).count("grid 0°00'00.0000000\"N, 1, 12756274 m") == 3
  })
}

test "the menu's last row leads to typing an ellipsoid" with scenarios {
  with_tool(() => {
    process = start_at_menu()
    press(process, "{up}{enter}", "> ellipsoid")
    press(process, "1000 1/4{enter}", "a = 1000 m, f = 1/4, order 4")
  })
}

test "Esc and Ctrl-C close the menu, Ctrl-C drops a line, and Ctrl-D ends" with scenarios {
  key = each(escape, ctrl_c)
  with_tool(() => {
    process = start_at_menu()
    press(process, key, "WGS 84, order 4")
    press(process, "1", "> 1")
    press(process, "{ctrl_c}2{enter}", " at 2°00'00")
    process.type_text(ctrl_d)
    expect process.wait_for_exit(1s) == 0
  })
}

test "Ctrl-D closes the menu, keeps the ellipsoid and doesn't end the run" with scenarios {
  with_tool(() => {
    process = start_at_prompt()
    press(process, "ellipsoid airy{enter}", "Airy 1830, order 4")
    open_menu(process)
    process.type_text(ctrl_d)
    expect becomes_true(1s, () => screen(process).count("Airy 1830, order 4") == 2)
    press(process, "45{enter}", "arc 4984583.20262650 m at 45°00'00.0000000\"N on Airy 1830")
  })
}

test "Down goes forward through the history" with scenarios {
  with_tool(() => {
    process = start_at_prompt()
    press(process, "10{enter}20{enter}", " at 20°00'00")
    process.type_text("{up}{up}{down}{enter}")
    expect becomes_true(1s, () => screen(process).count(" at 20°00'00") == 2)
    expect screen(process).count(" at 10°00'00") == 1
  })
}

test "Tab separates at the prompt" with scenarios {
  with_tool(() => {
    process = start_at_prompt()
    press(process, "1\t5.5{enter}", "arc 120710.39777099 m at 1°05'30.0000000\"N on WGS 84")
    press(process, "45\t30\t15.5{enter}", " at 45°30'15.5000000\"N")

    // It does so wherever the cursor is: here, after three Lefts, and then on a second line.
    press(process, "25.5{left.repeat(3)}\t{enter}", " at 2°05'30.0000000\"N")
    press(process, "0{alt_enter}3\t5.5{enter}", " at 3°05'30.0000000\"N")
  })
}

table Gap | text: Str {
  space   | " "
  tab     | "\t"
  tabs    | "\t\t"
  mixed   | " \t "
  colon   | ":"
}

table Start | text: Str {
  latitude  | ""
  south     | "-"
  grid      | "grid\t"
  distance  | "\tdistance\t"
}

type Column = Int where 0 <= it <= 70
type Columns = List<(Gap, Column)> where it.size <= 3

test "a line that's typed or pasted gets the reply that it gets in a pipe" (
  start: Start,
  first: Column,
  columns: Columns,
  is_bracketed: Bool,
) with scenarios {
  line = "{start.text}{first}" + columns.map(((gap, column)) => "{gap.text}{column}").join("")
  keys = if is_bracketed { pasted(line) } else { line }
  with_tool(() => {
    piped = run_command("", input: line)
    process = start_at_prompt()
    press(
      process,
      "{keys}{enter}",
      piped.stdout + piped.stderr.replace("meridian: line 1", "refused"),
    )
  })
}

test "each line of a paste is answered" with scenarios {
  with_tool(() => {
    process = start_at_prompt()
    press(process, pasted("10\n20") + enter, " at 20°00'00")
    expect screen(process).contains(" at 10°00'00")
  })
}

test "a paste's answers and refusals come in order" with scenarios {
  with_tool(() => {
    (first, last) = (run_command("", input: "10").stdout, run_command("", input: "20").stdout)
    refusal = "refused: a latitude must be within 90 degrees of the equator\n"
    press(start_at_prompt(), pasted("10\n91\n20") + enter, first + refusal + last)
  })
}

test "quit in a paste ends the run, and no later line is answered" with scenarios {
  with_tool(() => {
    process = start_at_prompt()
    press(process, pasted("10\nquit\n20") + enter, " at 10°00'00")
    expect process.wait_for_exit(1s) == 0
    expect screen(process).count("arc ") == 1
  })
}

test "a dumb terminal gets plain lines" with scenarios {
  with_tool(() => {
    process = start_command("TERM=dumb", has_terminal: true)
    press(process, "45{enter}", "arc 4984944.37797803 m")
  })
}

test "a signal ends it at the menu" with scenarios {
  with_tool(() => {
    process = start_at_menu()
    process.signal(:term)
    expect process.wait_for_exit(1s) == 143
  })
}
