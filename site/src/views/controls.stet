// What pupils can change.
import icons { Icon }
import ../hand { Tool }
import ../rules/planet { Settings }
import ../session/display
import ../session/requests
import ../session/tools
import ./slider { Slider }

table icon_for(tool: Tool) -> icons.Drawing {
  :heat => icons.flame
  :drop => icons.mountain_snow
  :lift => icons.arrow_up_from_line
  :look => icons.search
}

pub view Tools() {
  <section aria-label="Tools">
    <div class="tools">
      for tool in Tool.all {
        <button aria-pressed={tools.chosen == tool} on.click={tools.choose(tool)}>
          <Icon name={icon_for(tool)}/>
          {tool.label}
        </button>
      }
    </div>
    <p class="hint">{tools.chosen.hint}</p>
  </section>
}

pub view Experiments() {
  (now, is_locked) = (display.settings, display.timeline_overview.is_past)

  <section class="experiments">
    <h2>
      "What if…" if is_locked { <small>"Locked"</small> }
    </h2>
    <label>
      <span>"Core temperature" <b>"{now.core_degrees.with_commas()} °C"</b></span>
      <Slider
        aria-label="Core temperature"
        min="2500"
        max="5500"
        step="100"
        thumb={now.core_degrees}
        disabled={is_locked}
        on.choose={requests.adjust(Settings { ..display.settings, core_degrees: value })}
      />
    </label>
    <label>
      <span>"Crust strength" <b>"{now.toughness}%"</b></span>
      <Slider
        aria-label="Crust strength"
        min="25"
        max="300"
        step="5"
        thumb={now.toughness}
        disabled={is_locked}
        on.choose={requests.adjust(Settings { ..display.settings, toughness: value })}
      />
    </label>
    <label>
      <input
        type="checkbox"
        role="switch"
        checked={now.blankets}
        disabled={is_locked}
        on.change={requests.adjust(Settings { ..display.settings, blankets: checked })}
      />
      "Continents trap heat"
    </label>
  </section>
}
