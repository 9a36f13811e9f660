// Plays a round of the built program, PROGRAM, on a terminal of its own, and then starts it again
// to see that the round and the plan were saved. It then starts the hill again, and opens that.
// Last, it does so once more, with Ctrl-Z and a kill in place of q.
import exec
import net
import settings
import tasks
import extra/tui

// Plays the program's output on `screen`, which is a terminal emulator, until that shows `text`.
fn wait_for(terminal: net.Conn, edit screen: tui.Pane, text: Str) {
  while not screen.frame(0).text().contains(text) { read_more(terminal, edit screen) }
}

fn read_more(terminal: net.Conn, edit screen: tui.Pane) {
  output = tasks.limit_waits(20s, () => terminal.next()) catch _ { none }
  _ = screen.push(output else panic("it stopped at {screen.frame(0).text()}"))
}

// Starts the program, lets `play` type into it, and quits.
fn with_game<E>(play: fn(net.Conn, edit tui.Pane) fails E) {
  play_until(settings.program("PROGRAM") else panic("PROGRAM isn't set"), "q", play)
}

// The shell kills the program once it's suspended, and fails if it has ended instead.
fn with_suspended_game<E>(play: fn(net.Conn, edit tui.Pane) fails E) {
  line = `set -m; "$PROGRAM"; [ $? -gt 128 ] && kill -KILL %1 && ! wait %1`
  play_until(exec.any_shell("sh", line), "\x1a", play)
}

fn play_until<E>(command: exec.Command, last_key: Str, play: fn(net.Conn, edit tui.Pane) fails E) {
  options = exec.Start {
    input: :terminal,
    output: :terminal,
    rows: 24,
    columns: 80,
    input_permit: exec.any_input(),
  }

  :started(child) = exec.start(command, options) else panic("it didn't start")
  terminal = Exec.stream(child, :input) else panic("it has no terminal")
  var screen = tui.Pane.new(80, 24, 0)
  play(terminal, edit screen)
  terminal.add(last_key.bytes)

  // Read to the end, since it can't end while the terminal's buffer is full.
  while tasks.limit_waits(20s, () => terminal.next()) is not none {}
  if not exec.wait_for_end(child) is :exited(0) { panic("it didn't end cleanly") }
}

fn main() {
  with_game((terminal, edit screen) => {
    wait_for(terminal, edit screen, "Which spring")
    terminal.add("a\r\t\r".bytes)
    wait_for(terminal, edit screen, "Choose a turn!")

    // One of these turns is always open.
    while not screen.frame(0).text().contains("Round 2 of 16") {
      terminal.add("dsa".bytes)
      _ = tasks.sleep(10ms)
      read_more(terminal, edit screen)
    }
  })

  with_game((terminal, edit screen) => {
    wait_for(terminal, edit screen, "Round 2 of 16")
    wait_for(terminal, edit screen, "[Alder Well]")
    wait_for(terminal, edit screen, "Water plan")
    wait_for(terminal, edit screen, "% (")
    terminal.add("r".bytes)
    wait_for(terminal, edit screen, "Start this hill again?")
    terminal.add("ydd\r".bytes)
    wait_for(terminal, edit screen, "You carry 5 acid")
  })

  with_suspended_game((terminal, edit screen) => {
    wait_for(terminal, edit screen, "Round 1 of 16")
    wait_for(terminal, edit screen, "[Fern Keld]")
    wait_for(terminal, edit screen, "Cave plan")
    terminal.add("rya\r".bytes)
    wait_for(terminal, edit screen, "[Mill Rising]")
    wait_for(terminal, edit screen, "You carry 5 acid")
  })

  with_game((terminal, edit screen) => wait_for(terminal, edit screen, "[Mill Rising]"))
}
