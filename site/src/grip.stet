// Which of the fingers, pens and mice on the picture the tool follows. `land`, `move` and `lift`
// return whether it should act on their event.

// A pointer is known by the browser's id for it. `ignored` has those that landed while another held
// the tool, and are still down. `aimer` is the one that the tool last followed.
pub type Grip { pub readonly holder: Int? = none, ignored: Set<Int> = Set(), aimer: Int? = none }
  claim if @holder is some(pointer) { @aimer == pointer }
  claim every pointer in @ignored { @aimer != pointer }

pub fn Grip.new() -> Grip { Grip {} }

pub fn Grip.is_held_by_another(self, pointer: Int) -> Bool {
  @holder is some(holder) and holder != pointer
}

fn Grip.heeds(self, pointer: Int) -> Bool {
  // While the tool is held it follows its holder, and no other.
  claim if @holder is some(holder) { result == (pointer == holder) }
  claim if @holder is none { result == not @ignored.has(pointer) }

  not @is_held_by_another(pointer) and not @ignored.has(pointer)
}

spec fn Grip.ignores_the_same(self, before: Grip, except: Int) -> Bool {
  every other: Int {
    other == except or @ignored.has(other) == before.ignored.has(other)
  }
}

// A pointer that only looks around, or has some other button down, doesn't take the tool.
pub fn Grip.land(edit self, pointer: Int, takes_tool: Bool) -> Bool {
  claim result == (old @holder is none or old @holder == pointer)
  claim if result {
    @holder == if takes_tool { some(pointer) } else { none }
  }

  claim if not result { @holder == old @holder and @aimer == old @aimer }
  claim @ignored.has(pointer) == not result and @ignores_the_same(old self, pointer)

  if @is_held_by_another(pointer) {
    @ignored.add(pointer)
    return false
  }

  // If it's still listed as down, the browser never said that it had lifted.
  @ignored.swap_remove(pointer)
  (@holder, @aimer) = (if takes_tool { some(pointer) } else { none }, pointer)
  true
}

pub fn Grip.move(edit self, pointer: Int) -> Bool {
  claim result == (old self).heeds(pointer)
  claim identical(self, if result { Grip { ..old self, aimer: pointer } } else { old self })

  if not @heeds(pointer) { return false }
  @aimer = pointer
  true
}

// This is for a pointer that's cancelled too.
pub fn Grip.lift(edit self, pointer: Int) -> Bool {
  claim result == (old self).heeds(pointer)
  claim @holder == if result { none } else { old @holder }
  claim @aimer == old @aimer
  claim not @ignored.has(pointer) and @ignores_the_same(old self, pointer)

  is_heeded = @heeds(pointer)
  @ignored.swap_remove(pointer)
  if is_heeded { @holder = none }
  is_heeded
}

// A finger leaves the picture just after it lifts, and mustn't take another's aim with it.
pub fn Grip.is_aimed_by(self, pointer: Int) -> Bool {
  claim if result { @heeds(pointer) }

  @aimer == pointer
}

test "a finger that landed late stays ignored after the first has gone, until it lands again" {
  var grip = Grip.new()
  expect grip.land(1, true) and not grip.land(2, true) and grip.lift(1)
  expect not grip.move(2) and grip.land(3, true)
  expect not grip.lift(2) and not grip.is_aimed_by(2) and grip.holder == 3
  expect grip.lift(3) and grip.land(2, true)
}
