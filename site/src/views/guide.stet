// The key to the picture, the guide for a class, and the keyboard's shortcuts.
import icons { Icon }
import widgets/dialog
import widgets/shortcuts { Command }
import ../hand { Tool }
import ../picture/interior
import ../session/display
import ../session/frames
import ../session/playback
import ../session/tools

type Action = choose(Tool) | pause | explain

const commands: List<Command<Action>> = [
  Command { id: :choose(:heat), label: "Add heat", keys: "1" },
  Command { id: :choose(:drop), label: "Drop a continent", keys: "2" },
  Command { id: :choose(:lift), label: "Lift a continent", keys: "3" },
  Command { id: :choose(:look), label: "Look around", keys: "4" },
  Command { id: :pause, label: "Pause or play", keys: "p" },
  Command { id: :explain, label: "Open this guide", keys: "?" },
]

var listener = shortcuts.Listener()
pub var is_open = false

pub fn run_shortcut(event: KeyEvent) {
  match @listener.press(event, commands) else return {
    :choose(tool) => tools.choose(tool)
    :pause => playback.toggle_pause()
    :explain => @is_open = true
  }
}

pub view Key() {
  mean_degrees = display.planet_report?.mean_degrees else 2300

  <section class="key">
    <h2>"Key"</h2>
    <div>
      <div class="scale" role="img" aria-label="Cold rock is blue, and hot rock is red or yellow">
        for degrees in 0..=5000 by 100 {
          color = interior.mantle_color(F32(degrees), F32(mean_degrees)).to_srgb() * 255
          <span style.background-color="rgb({color.r} {color.g} {color.b})"></span>
        }
      </div>
      <p class="note ends"><span>"0 °C, sinks"</span><span>"5,000 °C, rises"</span></p>
    </div>
    <p class="note">"The braid shows where each continent has been. Farther out is longer ago."</p>
    <p class="note legend">
      <span><i class="mark-rift" role="img" aria-label="Diamond"></i>"Rift"</span>
      <span><i class="mark-collision" role="img" aria-label="Circle"></i>"Collision"</span>
    </p>
    <div class="row">
      <button class="small" on.click={@is_open = true}>
        <Icon name={icons.book_open}/>"Guide"
      </button>
      <button class="small" on.click={frames.new_planet()}>
        <Icon name={icons.rotate_ccw}/>"New planet"
      </button>
    </div>
  </section>
}

pub view Guide() {
  if @is_open {
    <dialog.Dialog class="guide" aria-label="Guide" on.close={@is_open = false}>
      <h2 tabindex="-1" autofocus>"What you're looking at"</h2>
      <ul>
        <li>
          <b>"Plumes"</b>
          " of hot rock rise from the core, and cold "
          <b>"slabs"</b>
          " sink from the sea floor."
        </li>
        <li>
          <b>"Continents"</b>
          " are too light to sink. They ride the flow, and pile up where they collide."
        </li>
        <li>
          <b>"Wavy rays"</b>" are heat escaping to space. Hardly any gets through a continent."
        </li>
        <li>
          <b>"Red cracks"</b>
          " grow as the flow pulls on the crust. It tears where the pull beats its strength."
        </li>
        <li>
          <b>"The braid"</b>
          " holds the last billion years. Strands join at a collision (○) and fork at a rift (◇)."
        </li>
        <li>
          <b>"The timeline"</b>
          " goes back as far. Choose a stop or press a headline, and play to watch it again."
        </li>
      </ul>
      <h2>"Things to try"</h2>
      <ol>
        <li>
          "Press a name in the table, and give that continent your own. How long does it last?"
        </li>
        <li>"Keep an eye on the biggest continent, and wait. Where do the plumes go?"</li>
        <li>"Press a rift's headline, and play it again. What was the rock beneath it doing?"</li>
        <li>
          "Go back to just before that rift, press “Go on from here”, and make the crust stronger. "
          "How strong does it have to be to hold?"
        </li>
        <li>
          "Run for a billion years. Then stop the continents from trapping heat, press “Start again”, "
          "and run as far. Do they tear as often? The tally counts both tries."
        </li>
        <li>
          "Push two continents together, using only heat. How thick can you make the mountains? "
          "Go back and try to beat it."
        </li>
        <li>
          "Cool the core right down, and compare a stop from before. What keeps the mantle moving?"
        </li>
      </ol>
      <h2>"Keys"</h2>
      <shortcuts.Sheet commands={commands}/>
      <p class="note">
        "When the planet has the focus, the arrows aim the tool and Enter uses it. "
        "On the timeline they go from stop to stop, Home goes to the oldest, and End comes back to now."
      </p>
      <button class="primary" on.click={@is_open = false}>"Back to the planet"</button>
    </dialog.Dialog>
  }
}
