// What the buttons and the keyboard can do.
import widgets/shortcuts { Command }
import ../rules/drops { Dye }
import ./session { Wish }
import ./stage

pub type Popup = accounts | help
pub type Action = ask(Wish) | show(Popup)

pub var popup: Popup? = none

pub live commands: List<Command<Action>> = [
  Command { id: :ask(:choose(Dye.rose)), label: "Choose rose syrup", keys: "1" },
  Command { id: :ask(:choose(Dye.gold)), label: "Choose gold syrup", keys: "2" },
  Command { id: :ask(:choose(Dye.blue)), label: "Choose blue syrup", keys: "3" },
  Command { id: :ask(:drip), label: "Drip it on the meadow", keys: "d" },
  Command { id: :ask(:take_back), label: "Take back my last drip", keys: "z" },
  Command { id: :ask(:add_crowd), label: "Add a crowd", keys: "c" },
  Command { id: :ask(:follow_ant), label: "Follow the ant in the middle", keys: "a" },
  Command { id: :ask(:follow_drop), label: "Follow a drop", keys: "f" },
  Command { id: :ask(:trace_next), label: "Trace an offering", keys: "t" },
  Command { id: :ask(:let_go), label: "Stop following", keys: "escape" },
  Command { id: :ask(:toggle(:paused)), label: "Pause", keys: "p" },
  Command { id: :ask(:toggle(:fast)), label: "Speed up", keys: "s" },
  Command { id: :show(:accounts), label: "Count every drop", keys: "e" },
  Command { id: :show(:help), label: "How it works", keys: "?" },
]

pub fn run(action: Action) {
  match action {
    :ask(wish) => stage.ask(wish)
    :show(wanted) => @popup = wanted
  }
}

pub fn close_popup() { @popup = none }
