import ./testing/rafts { raft }

fn Chronicle.note(edit self, kind: EventKind, steps: [Int]) {
  (western, eastern) = (raft(0, 0, 2), raft(2, 16, 2))
  @add(steps.map(step => Event { kind, subject: "Rodinia", western, eastern, step }))
}

fn Chronicle.summary(self, now: Int) -> Text {
  tally = @tally(now)
  this_try = "{tally.from} to {tally.to}: {tally.this_try.rifts} and {tally.this_try.collisions}"
  last = tally.last_try else return this_try
  "{this_try}, against {last.rifts} and {last.collisions}"
}

test "two tries are counted from where they parted to the latest age that both have reached" {
  var chronicle = Chronicle.new()
  expect chronicle.summary(0) == "0 to 0: 0 and 0"
  chronicle.note(:rift, [100, 101, 250])
  chronicle.note(:collision, [300])
  expect chronicle.summary(300) == "0 to 300: 3 and 1"

  // The rift at 100 had already happened there, so it's in both tries and counts for neither.
  chronicle.go_back(300, 100)
  expect chronicle.headlines.map(each => each.step) == [100]
  expect chronicle.summary(100) == "100 to 100: 0 and 0, against 0 and 0"
  chronicle.note(:collision, [120])
  expect chronicle.summary(249) == "100 to 249: 0 and 1, against 1 and 0"
  chronicle.note(:collision, [300, 301])
  expect chronicle.summary(900) == "100 to 300: 0 and 2, against 2 and 1"

  // Only the try before is kept.
  chronicle.go_back(900, 200)
  expect chronicle.summary(950) == "200 to 900: 0 and 0, against 0 and 2"
}

test "going back again at once keeps the last try, and they then part at the earlier age" {
  var chronicle = Chronicle.new()
  chronicle.note(:rift, [50, 150])
  chronicle.go_back(300, 100)
  chronicle.go_back(100, 0)
  chronicle.go_back(0, 0)
  expect chronicle.summary(400) == "0 to 300: 0 and 0, against 2 and 0"
}

test "a planet that hasn't run yet leaves no last try" {
  var chronicle = Chronicle.new()
  chronicle.go_back(0, 0)
  chronicle.note(:rift, [50])
  expect chronicle.summary(60) == "0 to 60: 1 and 0"
}

test "this try is also counted from birth, before the tries parted and after the last one ended" {
  var chronicle = Chronicle.new()
  chronicle.note(:rift, [1, 100, 105])
  chronicle.go_back(110, 100)
  chronicle.note(:collision, [110, 111])
  chronicle.note(:rift, [500])
  expect chronicle.summary(500) == "100 to 110: 0 and 1, against 1 and 0"
  expect chronicle.tally(500).since_birth == Counts { rifts: 3, collisions: 2 }
}
