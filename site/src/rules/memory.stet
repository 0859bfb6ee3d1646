// A forager's decision to go out again. This module imports nothing, so the decision can't depend
// on the colony, the puddles or the time. It has only her load and her last few meetings.

pub const meetings_remembered = 5
pub const forager_capacity = 96

// However eager her nestmates are, she doesn't carry more than this back out.
pub const most_carried_out = forager_capacity / 3

// How many drops she unloaded at each of her last meetings, with the latest at the end. The
// first few are none until she has had that many.
pub data Memory { unloaded: [u8?; meetings_remembered] = [none; meetings_remembered] }

pub fn Memory.remember(edit self, drops: u8) {
  claim @unloaded[meetings_remembered - 1] == drops
  claim every k in 1..meetings_remembered { @unloaded[k - 1] == (old @unloaded)[k] }

  for k in 1..meetings_remembered { @unloaded[k - 1] = @unloaded[k] }
  @unloaded[meetings_remembered - 1] = drops
}

pub fn Memory.total(self) -> Int { @unloaded.sum(drops => Int(drops else 0)) }

// She leaves once her load is down to this. When nestmates take syrup eagerly, a fresh load is
// worth more to them than the dregs of this one.
pub fn Memory.leaving_load(self) -> Int { min(@total() / 2, most_carried_out) }

pub fn wants_to_leave(load: Size, memory: Memory) -> Bool {
  // She never waits indoors with nothing to give, and never carries most of a load back out.
  claim if load == 0 { result }
  claim if load * 3 > forager_capacity { not result }

  // If every nestmate has turned her away, she stays for as long as she has a drop.
  claim if load > 0 and memory.unloaded.all(drops => (drops else 0) == 0) { not result }

  // If they've all taken plenty, she goes without waiting to be empty.
  claim if load * 3 <= forager_capacity and memory.unloaded.all(drops => (drops else 0) >= 16) {
    result
  }

  load <= memory.leaving_load()
}

// Easier unloading, or a lighter load, never keeps a forager at home.
pub proof fn ease_never_holds_her_back(load: Size, memory: Memory, lighter: Size, easier: Memory) {
  require lighter <= load
  require every k in 0..meetings_remembered {
    (easier.unloaded[k] else 0) >= (memory.unloaded[k] else 0)
  }

  claim if wants_to_leave(load, memory) { wants_to_leave(lighter, easier) }
}

test "the same load sends her out after eager meetings, and not after slow ones" {
  expect wants_to_leave(20, Memory { unloaded: [9, 12, 7, 10, 11] })
  expect not wants_to_leave(20, Memory { unloaded: [1, 0, 2, 0, 1] })
}

test "she forgets an eager meeting after five more" {
  var memory = Memory {}
  memory.remember(36)
  for _ in 0..4 { memory.remember(0) }
  expect wants_to_leave(18, memory) and not wants_to_leave(19, memory)
  memory.remember(0)
  expect not wants_to_leave(1, memory)
}
