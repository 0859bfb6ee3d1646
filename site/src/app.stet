// The page: the world fills the window, and the words and controls lie over it.
import extra/zoomable/buttons { Buttons }
import ./page/ant_card { AntCard }
import ./page/stage { Stage }
import ./page/toolbar { Toolbar }

view Page() {
  <main class="dark">
    <Stage/>
    if stage.has_gpu == false {
      <p class="no-gpu">"This page needs WebGPU."</p>
    } else if stage.latest is some(report) {
      if report.followed is some(followed) { <AntCard followed={followed}/> }
      <Toolbar report={report}/>
      <Buttons
        can_zoom_in={report.can_zoom_in}
        can_zoom_out={report.can_zoom_out}
        on.zoom={stage.ask(:zoom(value))}
      />
    }
  </main>
}
