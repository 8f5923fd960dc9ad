// The page's layout. session.stet runs the planet, whose rules are in rules/.
import widgets/toasts
import ./views/controls { Tools }
import ./views/slice { Slice }

view Page() {
  <main class="dark">
    <header><h1>"Continents " <span>"on a Slow Boil"</span></h1></header>
    <Slice/>
    <div class="panel controls"><Tools/></div>
    <toasts.ToastList/>
  </main>
}
