import shading { vec2 }
import ./dice { Dice }

fn after(seconds: Int) -> Bird {
  var dice = Dice(1)
  var bird = Bird.new(vec2(100, 80), edit dice)
  bird.around.best_neighbor = 40
  for _ in 0..seconds {
    bird.caught = 3
    bird.think()
  }

  bird
}

test "a picker is at a whirlpool's edge only if there's one beside it" {
  var bird = after(1)
  expect doing(bird) == "Looking for scraps" and outlook(bird) == "Picking costs it nothing."
  bird.around.has_room = false
  expect doing(bird) == "Picking at the edge of a whirlpool"
}

test "a spinner's card says how the spin is going" {
  expect outlook(after(6)) == "It's too soon to tell if this will pay."
  var bird = after(7)
  expect doing(bird) == "Spinning counterclockwise"
  expect outlook(bird) == "Its catch covers the effort."
  bird.around.twist = -1
  expect outlook(bird) == "The swirls nearby are helping."
  bird.around.twist = 1
  expect outlook(bird) == "The swirls nearby are spoiling its own."
}
