import widgets/shortcuts { Command }
import ../words/tools { Tool }
import ./dialogs
import ./game
import ./hand

pub type Shortcut = choose(Tool) | pause | almanac | put_back

pub live commands: List<Command<Shortcut>> = Tool.all.map(tool_command) + [
  Command { id: Shortcut.pause, label: "Pause or resume", keys: "p" },
  Command { id: Shortcut.almanac, label: "Open the almanac", keys: "?" },
  Command { id: Shortcut.put_back, label: "Put the stone back", keys: "escape" },
]

var listener = shortcuts.Listener()

pub fn press(event: KeyEvent) {
  shortcut = @listener.press(event, @commands) else return
  if event.repeat { return }
  match shortcut {
    :choose(tool) => hand.choose(tool)
    :pause => game.toggle_pause()
    :almanac => dialogs.set_almanac_open(true)
    :put_back => hand.put_back()
  }
}

fn tool_command(tool: Tool) -> Command<Shortcut> {
  Command { id: Shortcut.choose(tool), label: tool.title, keys: "{Int(tool) + 1}" }
}
