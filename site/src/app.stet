// The page's layout. session/ runs the planet, whose rules are in rules/.
import widgets/toasts
import ./session/display
import ./session/renaming
import ./views/controls { Experiments, Tools }
import ./views/guide { Guide, Key }
import ./views/name_box { NameBox }
import ./views/news { News }
import ./views/readings { Continents, CrustAccount, HeatAccount }
import ./views/shield { Shield }
import ./views/slice { Slice }
import ./views/tries { Tries }
import ./views/time_bar { TimeBar }

view Page() {
  <main
    class="dark"
    on.keydown={guide.run_shortcut(event)}
    on.pointerdown={slice.notice_landing(event)}
  >
    <header><h1>"Continents " <span>"on a Slow Boil"</span></h1></header>
    <Slice/>
    <TimeBar/>
    <div class="panel controls">
      <Tools/><Experiments/><Tries tally={display.timeline_overview.tally}/><Key/>
    </div>
    if display.planet_report is some(now) {
      <div class="panel readings">
        <HeatAccount now={now}/>
        <CrustAccount now={now}/>
        <Continents landmasses={now.landmasses}/>
        <News stories={display.timeline_overview.news}/>
      </div>
    }
    if renaming.under_way is some(open) { <NameBox open={open}/> }
    <Guide/>
    <Shield is_box_open={renaming.under_way is not none or guide.is_open}/>
    <toasts.ToastList/>
  </main>
}
