// What the views show of the planet and its past. The loop keeps it up to date.
import ../overview { Overview }
import ../picture/labels { Label }
import ../report { Report }
import ../rules/planet { Settings }
import ../timeline { Timeline }

// The panels' figures for the moment that's showing. There are none until the first frame.
pub var planet_report: Report? = none

// The ages, the stops, the tally and the news.
pub var timeline_overview = Overview {}

pub var settings = Settings {}

// The words over the picture.
pub var captions: List<Label> = []

internal fn show_figures(timeline: Timeline) {
  shown = timeline.showing()
  @planet_report = Report.new(shown.planet, shown.settings)
  @settings = shown.settings
  @timeline_overview = Overview.new(timeline)
}

internal fn show_settings(chosen: Settings) { @settings = chosen }
internal fn show_captions(take placed: List<Label>) { @captions = placed }

// The clock keeps to the panels, which show the old planet until a frame has the new one.
internal fn forget_timeline() {
  @timeline_overview = Overview { showing: @timeline_overview.showing }
}
