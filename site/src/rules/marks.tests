// A ledger with three empty vessels, and marks that watch its rose.
fn begin(seed: Int) -> (Ledger, Marks) {
  var ledger = Ledger()
  for _ in 0..3 { _ = ledger.add_vessel(100) }
  (ledger, Marks(:rose, ledger, seed))
}

test "only the pour that's named is marked, even among others in the same vessel" {
  var (ledger, marks) = begin(1)
  for amount in [Size(5), 7, 11] { ledger.pour(0, :rose, amount) }
  marks.watch(ledger, 1)
  expect marks.marked == [7, 0, 0] and marks.poured == 7
}

test "a mark can be poured, passed on twice and digested, all on one page" {
  var (ledger, marks) = begin(1)
  ledger.pour(0, :rose, 1)
  _ = ledger.pass(0, 1, 0)
  _ = ledger.pass(1, 2, 0)
  _ = ledger.digest(2, 0)
  marks.watch(ledger, 0)
  expect marks.marked == [0, 0, 0] and marks.digested == 1 and marks.page == ledger.page
}

test "a drop's chance of being marked is the marked share of its own dye, just as it leaves" {
  is_digested = each(false, true)
  var left = 0
  for seed in 0..10_000 {
    var (ledger, marks) = begin(seed)
    ledger.pour(0, :rose, 1)
    ledger.pour(0, :rose, 3)
    ledger.pour(0, :blue, 40)
    expect (if is_digested { ledger.digest(0, 0) } else { ledger.pass(0, 1, 0) }) == Dye.rose

    // What comes afterward doesn't count.
    ledger.pour(0, :rose, 50)
    marks.watch(ledger, 0)
    left += if is_digested { marks.digested } else { marks.count(1) }
  }

  // One in four is 2,500, give or take 43.
  expect 2350 < left < 2650
}

test "once the plain drops are taken back, each that leaves is a marked one" (seed: u8) {
  var (ledger, marks) = begin(seed)
  for amount in [Size(5), 90] { ledger.pour(0, :rose, amount) }
  ledger.take_back(0, :rose, 90)
  for _ in 0..3 { _ = ledger.pass(0, 1, 0) }
  marks.watch(ledger, 0)
  expect marks.marked == [2, 3, 0] and marks.poured == 5
}

type Jug = Int where 0 <= it < 3
type Step = pour(Jug, Dye) | pass(Jug, Jug, u8) | digest(Jug, u8) | turn

test "whatever moves are made, no mark is lost, and each is on a drop of its dye" (
  seed: u8,
  steps: List<Step>,
) {
  var (ledger, marks) = begin(seed)
  ledger.pour(0, :rose, 3)
  marks.watch(ledger, 0)
  ledger.turn_page()
  for step in steps + [Step.turn] {
    match step {
      :pour(into, dye) => ledger.pour(into, dye, 2)
      :pass(giver, taker, luck) => _ = ledger.pass(giver, taker, luck)
      :digest(eater, luck) => _ = ledger.digest(eater, luck)
      :turn => {
        marks.watch(ledger, none)
        ledger.turn_page()
        expect marks.marked.sum() + marks.digested == 3
        expect marks.digested <= ledger.digested.rose
        for id, vessel in ledger.vessels { expect marks.count(id) <= vessel.drops.rose }
      }
    }
  }
}
