const nothing: Senses = Senses {
  caught: 0,
  best_neighbor: 0,
  has_room: true,
  easier_turn: :clockwise,
}

const beside_a_feast: Senses = Senses { ..nothing, best_neighbor: 18 }

fn after(seconds: Int, senses: Senses, temper: Temper = Temper {}, fat: Size = 100) -> Mind {
  var mind = Mind(temper, fat)
  for _ in 0..seconds { mind.think(senses) }
  mind
}

test "a bird spins when its neighbors do better, and turns the easier way" {
  expect after(2, beside_a_feast).activity == :picking
  expect after(3, beside_a_feast).activity == :spinning(:clockwise)
  against = Senses { ..beside_a_feast, easier_turn: :counterclockwise }
  expect after(3, against).activity == :spinning(:counterclockwise)
}

test "a bird that does well on scraps goes on picking, unless it's bold" {
  scraps = Senses { ..beside_a_feast, caught: 3 }
  expect after(60, scraps).activity == :picking
  expect after(3, scraps, Temper { boldness: 4 }).is_spinning()
}

test "a spin lasts until the last four seconds bring less than eight" {
  var mind = after(3, beside_a_feast)
  for caught in [u8(0), 1, 4, 5, 2, 1, 0] {
    mind.think(Senses { ..beside_a_feast, caught })
    expect mind.is_spinning()
  }

  mind.think(Senses { ..beside_a_feast, caught: 4 })
  expect mind.recent_catch() == 7 and mind.activity == :picking
}

test "a hungry bird tries the water twice, and then flies off" {
  expect after(7, nothing).activity == :picking
  expect after(8, nothing).is_spinning() and not after(12, nothing).is_spinning()
  expect after(20, nothing).is_spinning()

  var mind = after(32, nothing)
  expect mind.activity == :flying
  mind.land()
  for _ in 0..8 { mind.think(nothing) }
  expect mind.is_spinning()
}

test "a hungry bird with no room to spin flies off" {
  expect after(8, Senses { ..nothing, has_room: false }).activity == :flying
}

test "with nothing to lift, a bird with 8 spins for four seconds, and stops with none" {
  expect after(8, nothing, fat: 8).is_spinning() and after(11, nothing, fat: 8).is_spinning()
  stopped = after(12, nothing, fat: 8)
  expect stopped.activity == :picking and stopped.account.fat() == 0
}

test "a bird with 7 never starts, and flies off when its patience runs out" {
  senses = each(nothing, beside_a_feast)
  for seconds in 0..8 { expect after(seconds, senses, fat: 7).activity == :picking }
  expect after(8, senses, fat: 7).activity == :flying
  expect after(20, senses, fat: 7).account.fat() == 7
}

test "a thin bird can start as soon as it has picked up enough" {
  var mind = after(5, beside_a_feast, fat: 7)
  mind.think(Senses { ..beside_a_feast, caught: 1 })
  expect mind.is_spinning()
}
