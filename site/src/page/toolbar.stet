// The controls along the bottom of the window.
import icons { Icon }
import ../rules/drops { Dye }
import ./report { Report }
import ./stage { ask }

pub view Toolbar(report: Report, on.count) {
  <div class="toolbar panel" role="toolbar" aria-label="Controls">
    <div class="dyes" role="group" aria-label="Syrup">
      for dye in Dye.all {
        <button
          class="ghost"
          aria-label="{dye.label} syrup"
          aria-pressed={report.dye == dye}
          on.click={ask(:choose(dye))}
        >
          <span class="drop dye-{dye.name}"></span>
          <span class="wide-only">{dye.label}</span>
        </button>
      }
    </div>
    <label class="refill">
      <input
        type="checkbox"
        role="switch"
        checked={report.is_refilling}
        on.change={ask(:refill(checked))}
      />
      "Refill"
    </label>
    <button class="ghost" on.click={ask(:follow_drop)}>
      <Icon name={icons.locate_fixed}/>
      "Follow a drop"
    </button>
    <button class="primary" disabled={not report.has_sealed_chamber} on.click={ask(:add_crowd)}>
      <Icon name={icons.users}/>
      "Add a crowd"
    </button>
    <button class="ghost icon" aria-label="Count every drop" on.click={on.count()}>
      <Icon name={icons.scale}/>
    </button>
  </div>
}
