// The heat in each cell of the mantle, and the ledger of where it came from and went. It's counted
// in whole units. Other modules can only change it through these methods, so the books balance
// whatever amounts they ask for.
import ./mesh { Cell, Sector, cell_count, layers }

// One unit warms one cell by a hundredth of a degree. An empty cell is as cold as the surface.
pub const units_per_degree = 100

pub type Units = Int where it >= 0

// `from_core` is what the core has given, less what it has taken back from rock that was hotter.
pub data Ledger {
  at_start: Int = 0,
  from_core: Int = 0,
  from_decay: Int = 0,
  from_pupils: Int = 0,
  to_space: Int = 0,
}

pub type Heat { pub readonly cells: List<Units>, pub readonly ledger: Ledger }
  where cells.size == cell_count
  // Every unit that ever came in is either still in the mantle or has gone to space.
  claim @cells.sum() + @ledger.to_space
    == @ledger.at_start + @ledger.from_core + @ledger.from_decay + @ledger.from_pupils

pub fn Heat.new(take cells: List<Units>) -> Heat {
  require cells.size == cell_count
  claim result.cells == old cells
  claim result.ledger == Ledger { at_start: result.ledger.at_start }

  ledger = Ledger { at_start: cells.sum() }
  Heat { cells, ledger }
}

// Counts the cells themselves, without looking at the ledger.
pub fn Heat.in_mantle(self) -> Int {
  claim result + @ledger.to_space
    == @ledger.at_start + @ledger.from_core + @ledger.from_decay + @ledger.from_pupils

  @cells.sum()
}

// Moves heat between two cells, backward if the amount is negative. Neither gives more than it has.
pub fn Heat.pass(edit self, from: Cell, to: Cell, amount: Int) {
  spec given = max(-old @cells[to], min(amount, old @cells[from]))
  claim from == to or @cells[from] == old @cells[from] - given
  claim from == to or @cells[to] == old @cells[to] + given
  claim every cell in 0..cell_count {
    cell == from or cell == to or @cells[cell] == (old @cells)[cell]
  }

  claim @ledger == old @ledger

  moved = amount.clamp(-@cells[to], @cells[from])
  @cells[from] -= moved
  @cells[to] += moved
}

// The core touches only the deepest layer. A negative amount goes back into the core.
pub fn Heat.draw_from_core(edit self, sector: Sector, amount: Int) {
  claim @cells[sector] == max(old @cells[sector] + amount, 0)
  claim changes_only(old @cells, @cells, sector)
  claim @ledger == Ledger { ..old @ledger, from_core: @ledger.from_core }

  deepest = mesh.cell(0, sector)
  drawn = max(amount, -@cells[deepest])
  @cells[deepest] += drawn
  @ledger.from_core += drawn
}

// Heat leaves for space only from the top layer, and never comes back.
pub fn Heat.lose_to_space(edit self, sector: Sector, amount: Units) {
  spec surface = cell_count - mesh.sectors + sector
  claim @cells[surface] == max((old @cells)[surface] - amount, 0)
  claim changes_only(old @cells, @cells, surface)
  claim @ledger == Ledger { ..old @ledger, to_space: @ledger.to_space }
  claim @ledger.to_space >= old @ledger.to_space

  top = mesh.cell(layers - 1, sector)
  lost = min(amount, @cells[top])
  @cells[top] -= lost
  @ledger.to_space += lost
}

// Radioactive decay warms every cell alike.
pub fn Heat.add_decay(edit self, amount: Units) {
  claim every cell in 0..cell_count { @cells[cell] == (old @cells)[cell] + amount }
  claim @ledger == Ledger { ..old @ledger, from_decay: @ledger.from_decay }

  for cell in 0..cell_count {
    @cells[cell] += amount
    @ledger.from_decay += amount
  }
}

pub fn Heat.add_by_hand(edit self, cell: Cell, amount: Units) {
  claim @cells[cell] == old @cells[cell] + amount
  claim changes_only(old @cells, @cells, cell)
  claim @ledger == Ledger { ..old @ledger, from_pupils: @ledger.from_pupils }

  @cells[cell] += amount
  @ledger.from_pupils += amount
}

// No cell is cooler than it was, and all that they've gained is on the pupils' line.
pub spec fn Heat.is_warmed_by_hand_from(self, before: Heat) -> Bool {
  @ledger == Ledger { ..before.ledger, from_pupils: @ledger.from_pupils }
    and @ledger.from_pupils - before.ledger.from_pupils == @cells.sum() - before.cells.sum()
    and every cell in 0..cell_count { @cells[cell] >= before.cells[cell] }
}

spec fn changes_only(before: [Units], after: [Units], changed: Int) -> Bool {
  after.size == before.size
    and every cell in 0..before.size { cell == changed or after[cell] == before[cell] }
}
