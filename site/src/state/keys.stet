// The keyboard's shortcuts.
import widgets/shortcuts { Command, Listener }
import ./life
import ./selection
import ./tools { Tool }

type Action = choose(Tool) | pause | close

var listener = Listener()

live commands = Tool.all.map(tool => Command {
  id: Action.choose(tool),
  label: tool.label,
  keys: tool.key,
})
  + [
    Command { id: Action.pause, label: "Pause or play", keys: "p" },
    Command { id: Action.close, label: "Put the trace away", keys: "escape" },
  ]

pub fn press(event: KeyEvent) {
  chosen = @listener.press(event, @commands) else return
  match chosen {
    :choose(tool) => tools.choose(tool)
    :pause => life.set_pace(if life.pace == :paused { :gentle } else { :paused })
    :close => selection.clear()
  }
}
