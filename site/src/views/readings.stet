// The panel that lets a class check the world's three rules.
import extra/data_table { column }
import ../report { Landmass, Report }
import ../rules/block { BlockId }
import ../session/renaming

// However short the window is, the table has room for this many rows, or for all of fewer.
const rows_in_view = 4

pub view Continents(landmasses: List<Landmass>) {
  live columns = [
    column("name", "Name", sortable: false),
    column("blocks", "Blocks", sortable: false, numeric: true),
    column("thickest_km", "Thickest", sortable: false, numeric: true),
    column("strain", "Pull", sortable: false),
  ]
  live table = data_table.table(landmasses, land => "{land.ids[0]}", @columns, is_paged: false)

  <section
    class="continents"
    class.few={landmasses.size < rows_in_view}
    style.--rows-in-view={rows_in_view}
  >
    <h2>"Continents"</h2>
    <p class="note">"One tears when the pull fills its bar."</p>
    <data_table.Table
      table={@table}
      label="Continents"
      empty="There's only sea. Drop in a continent."
      cards={false}
    >
      view cell(land, field) {
        match field {
          "name" => <button
            class="plain"
            aria-label="Rename {land.name}"
            on.click={renaming.start(land.identity())}
          >
            {land.name}
          </button>
          "thickest_km" => "{land.thickest_km} km"
          "strain" => <progress
            aria-label="Pull on {land.name}"
            max="100"
            value={land.strain}
          ></progress>
          else => "{@table.cell_text(land, field)}"
        }
      }
    </data_table.Table>
  </section>
}

pub view CrustAccount(now: Report) {
  <section class="crust">
    <h2>"Crust, in blocks"</h2>
    <dl>
      <div><dt>"Afloat"</dt><dd><Stripes ids={now.afloat}/>{now.afloat.size}</dd></div>
      <div><dt>"In the tray"</dt><dd><Stripes ids={now.tray}/>{now.tray.size}</dd></div>
      <div class="total"><dt>"In all"</dt><dd>{now.afloat.size + now.tray.size}</dd></div>
    </dl>
  </section>
}

view Stripes(ids: [BlockId]) {
  <span class="stripes">
    for k, stripe in report.stripes_of(ids) key k {
      color = stripe.homeland.color
      <span
        style.width="{stripe.blocks}px"
        style.background-color="rgb({color >> 16} {(color >> 8) & 255} {color & 255})"
      ></span>
    }
  </span>
}

pub view HeatAccount(now: Report) {
  books = now.ledger
  came_in = books.at_start + books.from_core + books.from_decay + books.from_pupils

  <section class="heat">
    <h2>"Heat, in units"</h2>
    <dl>
      <Entry label="At the start" units={books.at_start}/>
      <Entry label="+ From the core" units={books.from_core} class="warm"/>
      <Entry label="+ From radioactivity" units={books.from_decay} class="warm"/>
      <Entry label="+ From you" units={books.from_pupils} class="warm"/>
      <Entry label="− Lost to space" units={books.to_space} class="cool"/>
      <Entry label="= Should be left" units={came_in - books.to_space} class="total"/>
      <Entry label="Counted in the mantle" units={now.in_mantle} class="check"/>
    </dl>
  </section>
}

view Entry(label: Str, units: Int, ...div) {
  <div ...><dt>{label}</dt><dd>{units.with_commas()}</dd></div>
}
