// What pupils can change.
import icons { Icon }
import ../hand { Tool }
import ../session

table icon_for(tool: Tool) -> icons.Drawing {
  :heat => icons.flame
  :drop => icons.mountain_snow
  :lift => icons.arrow_up_from_line
}

pub view Tools() {
  <section aria-label="Tools">
    <div class="tools">
      for tool in Tool.all {
        <button aria-pressed={session.tool == tool} on.click={session.choose(tool)}>
          <Icon name={icon_for(tool)}/>
          {tool.label}
        </button>
      }
    </div>
    <p class="hint">{session.tool.hint}</p>
  </section>
}
