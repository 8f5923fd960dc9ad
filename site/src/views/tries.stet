// The tally of rifts and collisions, for this try and the last.
import fields
import extra/data_table { column }
import ../chronicle { Tally }
import ./ages { age_of }

data Row { kind: Text, this_try: Int, last_try: Int? }
Row is fields.Fields

pub view Tries(tally: Tally) {
  live rows = [
    Row { kind: "Rifts", this_try: tally.this_try.rifts, last_try: tally.last_try?.rifts },
    Row {
      kind: "Collisions",
      this_try: tally.this_try.collisions,
      last_try: tally.last_try?.collisions,
    },
  ]
  live is_comparing = tally.last_try is not none
  live columns = [
    column("kind", "Event", sortable: false, width: 80),
    column("this_try", "This try", sortable: false, width: 60, numeric: true),
    column("last_try", "Last try", sortable: false, width: 60, numeric: true),
  ][..if @is_comparing { 3 } else { 2 }]
  live table = data_table.table(@rows, row => row.kind, @columns, is_paged: false)

  <section class="tally">
    <h2>"Tally"</h2>
    <p class="note">
      if @is_comparing {
        "From {age_of(tally.from)} to {age_of(tally.to)} million years"
      } else {
        "From birth to now"
      }
    </p>
    <data_table.Table table={@table} label="Tally" cards={false}/>
    if @is_comparing {
      <p class="note since-birth">
        "From birth to now, this try has "
        <b>{tally.since_birth.rifts.with_noun("rift", "rifts")}</b>
        " and "
        <b>{tally.since_birth.collisions.with_noun("collision", "collisions")}</b>
        "."
      </p>
    }
  </section>
}
