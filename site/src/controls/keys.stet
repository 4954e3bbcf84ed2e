// The keyboard's shortcuts.
import widgets/shortcuts { Command }
import ../rules/calendar { century }
import ../visit

type Shortcut = play | earlier | later | last_drop | drought | cup

const commands: List<Command<Shortcut>> = [
  Command { id: :play, label: "Play or pause", keys: "p" },
  Command { id: :earlier, label: "A century earlier", keys: "," },
  Command { id: :later, label: "A century later", keys: "." },
  Command { id: :last_drop, label: "To the last drop", keys: "l" },
  Command { id: :drought, label: "A drought", keys: "d" },
  Command { id: :cup, label: "A cupful", keys: "c" },
]

var listener = shortcuts.Listener()

pub fn press(event: KeyEvent) {
  shortcut = @listener.press(event, commands) else return
  match shortcut {
    :earlier => visit.go_to(max(0, visit.cave.time - century))
    :later => visit.go_to(visit.cave.time + century)
    :last_drop => visit.go_to(visit.timeline.start_of(:last_drop))
    // A key that's held down mustn't start a drought thirty times a second.
    _ if event.repeat => return
    :play => visit.play_or_pause()
    :drought => visit.reach_in(:drought)
    :cup => visit.reach_in(:cup)
  }
}

pub view KeySheet() {
  <footer><shortcuts.Sheet commands={commands} aria-label="Keys"/></footer>
}
