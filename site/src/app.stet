// The page: the world fills the window, and the words and controls lie over it.
import extra/zoomable/buttons { Buttons }
import widgets/shortcuts
import widgets/tooltips
import ./page/accounts { Accounts }
import ./page/ant_card { AntCard }
import ./page/commands
import ./page/help { Help }
import ./page/pulse { Pulse }
import ./page/report { Report }
import ./page/stage { Stage }
import ./page/tallies { Tallies }
import ./page/toolbar { Toolbar }
import ./page/trace_panel { TracePanel }

var keyboard = shortcuts.Listener()

view Page() {
  <main
    class="dark"
    on.keydown={
      // The listener hears a held key's repeats too, so that the browser doesn't act on them.
      if @keyboard.press(event, commands.commands) is some(action) and not event.repeat {
        commands.run(action)
      }
    }
  >
    <Stage/>
    <header class="title">
      <h1>"Feeding the Unexpected Crowd"</h1>
      <p>"Tap the meadow to pour syrup, or an ant to follow her."</p>
    </header>
    if stage.has_gpu == false {
      <p class="no-gpu">"This page needs WebGPU."</p>
    } else if stage.latest is some(report) {
      <Overlay report={report}/>
    }
    <tooltips.Tooltips/>
  </main>
}

view Overlay(report: Report) {
  if report.spread is some(spread) and stage.camera is some(camera) {
    <Tallies households={spread.households} camera={camera}/>
  }
  <Pulse history={report.history} arrivals={report.arrivals}/>
  if report.awaits_offering or report.is_tracing {
    <TracePanel spread={report.spread} awaits_offering={report.awaits_offering}/>
  }
  if report.followed is some(followed) { <AntCard followed={followed}/> }
  <Toolbar report={report}/>
  <div class="zoom">
    <Buttons
      can_zoom_in={report.can_zoom_in}
      can_zoom_out={report.can_zoom_out}
      on.zoom={stage.ask(:zoom(value))}
    />
  </div>
  match commands.popup {
    some(:accounts) => <Accounts accounts={report.accounts} on.close={commands.close_popup()}/>
    some(:help) => <Help/>
    none => {}
  }
}
