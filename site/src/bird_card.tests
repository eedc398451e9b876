import shading { vec2 }
import ./dice { Dice }
import ./helpers { start_spinning }

fn after(seconds: Int) -> Bird {
  var dice = Dice(1)
  var bird = Bird.new(1, vec2(100, 80), 100, edit dice)
  bird.around.best_neighbor = 40
  for _ in 0..seconds {
    bird.caught = 3
    bird.think()
  }

  bird
}

test "a picker is at a whirlpool's edge only if there's one beside it" {
  var bird = after(1)
  expect doing(bird) == "Looking for scraps" and outlook(bird) == "Picking costs it nothing."
  bird.around.has_room = false
  expect doing(bird) == "Picking at the edge of a whirlpool"
}

test "a spinner's card says how the spin is going" {
  expect outlook(after(6)) == "It's too soon to tell if this will pay."
  var bird = after(7)
  expect doing(bird) == "Spinning counterclockwise"
  expect outlook(bird) == "Its catch covers the effort."
  bird.around.twist = -1
  expect outlook(bird) == "The swirls nearby are helping."
  bird.around.twist = 1
  expect outlook(bird) == "The swirls nearby are spoiling its own."
}

test "a first spin that catches 3, 2, 2, 1 and 0 leaves a bird two thinner" {
  var dice = Dice(1)
  var bird = Bird.new(1, vec2(100, 80), 100, edit dice)
  start_spinning(edit bird, :counterclockwise)
  for (caught, fat) in [(u8(3), 101), (2, 101), (2, 101), (1, 100)] {
    // The catch counts at once, and the second's cost when it ends.
    bird.caught = caught
    expect bird.account().fat() == fat + 2
    bird.think()
    expect bird.account().fat() == fat and bird.mind.is_spinning()
  }

  bird.think()
  expect not bird.mind.is_spinning() and fat_line(bird.account()) == "Fat 98 of 600"
  expect account_line(bird.account()) == "Spinning caught 8 and cost 10. Picking caught 0."
}

test "a newcomer's card says where it's from, while it's still in the air" {
  var dice = Dice(1)
  newcomer = Bird.newcomer(2401, -10, vec2(100, 80), edit dice)
  expect doing(newcomer) == "Flying in from the north"
  expect outlook(newcomer) == "It can only guess what's below."
  expect fat_line(newcomer.account()) == "Fat 50 of 600"
}

test "the card keeps a bird's picking apart from its spinning" {
  expect account_line(after(7).account()) == "Spinning caught 12 and cost 8. Picking caught 9."
  expect fat_line(after(7).account()) == "Fat 113 of 600"
}

expect fat_line(Account { came_with: 599 }) == "Fat 599 of 600"
expect fat_line(Account { came_with: 599, picking_caught: 1 }) == "Fat 600, ready to leave"
