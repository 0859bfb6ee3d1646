// The page: the world fills the window, and the words and controls lie over it.
import extra/zoomable/buttons { Buttons }
import ./page/accounts { Accounts }
import ./page/ant_card { AntCard }
import ./page/pulse { Pulse }
import ./page/stage { Stage }
import ./page/toolbar { Toolbar }

var shows_accounts = false

view Page() {
  <main class="dark">
    <Stage/>
    if stage.has_gpu == false {
      <p class="no-gpu">"This page needs WebGPU."</p>
    } else if stage.latest is some(report) {
      if report.followed is some(followed) { <AntCard followed={followed}/> }
      <Pulse history={report.history}/>
      <Toolbar report={report} on.count={@shows_accounts = true}/>
      if @shows_accounts {
        <Accounts accounts={report.accounts} on.close={@shows_accounts = false}/>
      }
      <Buttons
        can_zoom_in={report.can_zoom_in}
        can_zoom_out={report.can_zoom_out}
        on.zoom={stage.ask(:zoom(value))}
      />
    }
  </main>
}
