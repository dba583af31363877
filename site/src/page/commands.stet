// The keyboard's shortcuts.
import widgets/shortcuts { Command }
import ./help
import ./reader
import ./session
import ./tools { Tool }
import ./viewpoint

pub type Action =
  | choose(Tool)
  | use_tool
  | pause
  | hurry
  | show_all
  | list_stories
  | close_story
  | explain

pub const all: List<Command<Action>> = [
  Command { id: :choose(:strand(:fish)), label: "Fish", keys: "1" },
  Command { id: :choose(:strand(:seal)), label: "Seal", keys: "2" },
  Command { id: :choose(:strand(:walrus)), label: "Walrus", keys: "3" },
  Command { id: :choose(:strand(:orca)), label: "Orca", keys: "4" },
  Command { id: :choose(:strand(:whale)), label: "Whale", keys: "5" },
  Command { id: :choose(:brush(:thicken)), label: "Fog", keys: "6" },
  Command { id: :choose(:brush(:clear)), label: "Wind", keys: "7" },
  Command { id: :choose(:watch), label: "Watch", keys: "8" },
  Command { id: :use_tool, label: "Use the tool", keys: "u" },
  Command { id: :pause, label: "Pause", keys: "p" },
  Command { id: :hurry, label: "Hurry", keys: "h" },
  Command { id: :show_all, label: "Whole coast", keys: "c" },
  Command { id: :list_stories, label: "Stories", keys: "s" },
  Command { id: :close_story, label: "Close the story", keys: "escape" },
  Command { id: :explain, label: "How it works", keys: "?" },
]

var listener = shortcuts.Listener()

pub fn press(event: KeyEvent) {
  action = @listener.press(event, all) else return viewpoint.steer(event)
  match action {
    :choose(tool) => tools.choose(tool)
    :use_tool => tools.use_by_key()
    :pause => session.toggle_pace(:paused)
    :hurry => session.toggle_pace(:hurried)
    :show_all => viewpoint.show_whole_coast()
    :list_stories => reader.open_list()
    :close_story => reader.close()
    :explain => help.open()
  }
}
