// The page's frame. The screen is named in the query, so that any static host can serve it.
import icons { Icon }
import router
import site
import widgets/dialog
import widgets/toasts
import widgets/tooltips
import ./desk
import ./device { Device, ThisDevice }
import ./headline { headline }
import ./sample { sample_playtest }
import ./shelf
import ./views/chime { BrowserSpeaker, Speaker }
import ./views/hunt_editor { HuntEditor }
import ./views/keys
import ./views/report_list { ReportList }
import ./views/report_page { ReportPage }
import ./views/start { Start }
import ./views/storage_warnings { StorageWarnings }
import ./views/testing { Testing }

with Device = ThisDevice {}, Speaker = BrowserSpeaker {}

const config = site.Config { base: "./" }

type Screen = moderate | hunt | reports | sample

live screen = Screen.from_name(router.query("screen") else "") else :moderate

task open_screens_at_top {
  restart on router.url, desk.under_way?.booking.id

  Window.scroll("html", 0, 0)
}

view Page() {
  <div class="shell" on.keydown={if @screen == :moderate { keys.press(event) }}>
    <header>
      <a class="brand" href="?screen=moderate"><Icon name={icons.timer}/>"Hint Clock"</a>
      <nav>
        <NavLink to={:moderate}><Icon name={icons.ear}/>"Moderate"</NavLink>
        <NavLink to={:hunt}><Icon name={icons.pencil_line}/>"Edit the hunt"</NavLink>
        <NavLink to={:reports}><Icon name={icons.chart_gantt}/>"Reports"</NavLink>
      </nav>
      <div class="row">
        if desk.under_way is some(playtest) and playtest.is_running {
          <a class="reminder" href="?screen=moderate">{headline(playtest)}</a>
        }
      </div>
    </header>
    <main class="flow">
      <StorageWarnings/>
      match @screen {
        :moderate => if desk.under_way is some(playtest) {
          <Testing playtest={playtest}/>
        } else {
          <Start/>
        }
        :hunt => <HuntEditor/>
        :reports => <Reports/>
        :sample => <ReportPage playtest={sample_playtest()}/>
      }
    </main>
    <keys.Help/>
    <dialog.ConfirmDialog/>
    <toasts.ToastList/>
    <tooltips.Tooltips/>
  </div>
}

view NavLink(to: Screen, children: view()) {
  <a href="?screen={to.name}" aria-current={if @screen == to { "page" }}>
    children()
  </a>
}

view Reports() {
  if router.query("test")?.to_int() is some(id) and shelf.find(id) is some(playtest) {
    <ReportPage playtest={playtest} key={id}/>
  } else {
    <ReportList/>
  }
}
