// What the tests of several modules do with birds. flock.fakes sets up whole flocks.
import ./bird { Bird }
import ./flock { Flock }
import ./mind { Senses, Turn }

// Shows a picker a neighbor that's feasting, until it spins too.
pub fn start_spinning(edit bird: Bird, turn: Turn) {
  while not bird.mind.is_spinning() {
    bird.mind.think(Senses { caught: 0, best_neighbor: 99, has_room: true, easier_turn: turn })
  }
}

// Adds each newcomer to `landed`, by its band, as it is when it's first seen to have landed.
pub fn note_landings(flock: Flock, edit landed: Map<Int, Bird>) {
  for bird in flock.birds {
    if bird.band > 2400 and bird.mind.activity != :arriving and not landed.has(bird.band) {
      landed[bird.band] = bird
    }
  }
}
