// What's going on, and what the viewer can do about it.
import widgets/dialog
import widgets/shortcuts
import ./commands { close_popup }
import ./stage

pub view Help() {
  <dialog.Dialog class="help" aria-label="How it works" on.close={close_popup()}>
    <h2 tabindex="-1" autofocus>"How it works"</h2>
    <p>
      "Only the big foragers go outside. They pass syrup to porters, who carry it down to the workers, the larvae and the queen. What nobody wants goes to the living jars that hang from the roofs."
    </p>
    <p>
      "Nobody knows how hungry the colony is. A forager just offers her load, and goes out again once it's nearly gone. Add a crowd, and watch the gates."
    </p>
    <p>
      "Drops of one color are all alike. When you follow one, the page picks a drop that keeps moving, while most drops wait longer."
    </p>
    <p>
      "To see where a whole drip goes, press Trace an offering and pour. Its 1,200 drops are marked and shine, and the panel counts the ants that they reach. This is a fair sample: a marked drop is as likely to move as any other of its color, and the ants can't tell them apart. While an ant holds one, Follow a drop follows a marked drop."
    </p>
    <p>
      "Tap the meadow to pour, a dashed chamber to open it, or an ant to follow her. Drag to look around, and scroll or pinch to look closer. Turn off Refill, and the ants get only what you give them."
    </p>
    <p>
      "If you pour by mistake, press the curled arrow, Take back my last drip. A falling drip vanishes, and one that has landed leaves its puddle, less what the ants have sipped of that color since. It only goes back one drip, and never takes Refill's. Taking back a traced drip ends its trace."
    </p>
    <p class="wide-only">
      "With a keyboard, Tab to the picture. The arrows move it, and + and − zoom."
    </p>
    <shortcuts.Sheet class="wide-only" commands={commands.commands}/>
    <footer>
      <button
        on.click={
          stage.ask(:start_over)
          close_popup()
        }
      >
        "Start a new colony"
      </button>
      <button class="primary" on.click={close_popup()}>"Close"</button>
    </footer>
  </dialog.Dialog>
}
