// The keyboard's shortcuts.
import widgets/shortcuts { Command }
import ../place
import ../playing
import ../reader/reader
import ../reader/reading
import ../rules/calendar { century }
import ../rules/cave { Act }
import ../visit

type Way = play | earlier | later | last_drop
type Shortcut = travel(Way) | act(Act) | toggle_reader | close_reader

const commands: List<Command<Shortcut>> = [
  Command { id: :travel(:play), label: "Play or pause", keys: "p" },
  Command { id: :travel(:earlier), label: "A century earlier", keys: "," },
  Command { id: :travel(:later), label: "A century later", keys: "." },
  Command { id: :travel(:last_drop), label: "To the last drop", keys: "l" },
  Command { id: :act(:drought), label: "A drought", keys: "d" },
  Command { id: :act(:cup), label: "A cupful", keys: "c" },
  Command { id: :toggle_reader, label: "Open or close the reader", keys: "r" },
  Command { id: :close_reader, label: "Close the reader", keys: "escape" },
]

var listener = shortcuts.Listener()

pub fn press(event: KeyEvent) {
  // With no reader to close, Escape is left to the browser.
  if event.key == "Escape" and not reading.is_open { return }

  shortcut = @listener.press(event, commands) else return
  match shortcut {
    :travel(way) => travel(way, event.repeat)
    // A key that's held down mustn't start a drought thirty times a second.
    :act(act) => if not event.repeat { visit.reach_in(act) }
    :toggle_reader => if not event.repeat { reader.toggle() }
    :close_reader => reading.stop()
  }
}

fn travel(way: Way, is_held: Bool) {
  // The keys that move through time leave history alone.
  claim never uses Storage.set except [place.remember]

  match way {
    :earlier => visit.go_to(max(0, visit.cave.time - century))
    :later => visit.go_to(visit.cave.time + century)
    :last_drop => visit.go_to(visit.timeline.start_of(:last_drop))
    :play => if not is_held { playing.toggle() }
  }
}

pub view KeySheet() {
  <footer><shortcuts.Sheet commands={commands} aria-label="Keys"/></footer>
}
