import icons { Icon }
import site
import widgets/tooltips
import ./desk
import ./views/start { Start }
import ./views/testing { Testing }

const config = site.Config { base: "./" }

view Page() {
  <div class="shell">
    <header>
      <a class="brand" href="?screen=moderate"><Icon name={icons.timer}/>"Hint Clock"</a>
    </header>
    <main class="flow">
      if desk.under_way is some(playtest) { <Testing playtest={playtest}/> } else { <Start/> }
    </main>
    <tooltips.Tooltips/>
  </div>
}
