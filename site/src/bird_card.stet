// The card that tells what the bird being watched is doing, and why.
import icons { Icon }
import ./account { Account, ready_fat }
import ./bird { Bird }
import ./mind { effort, memory_seconds }

// The most that a bird can catch in the time that it remembers.
const full_meter = 20.0

fn doing(bird: Bird) -> Text {
  match bird.mind.activity {
    :spinning(turn) => "Spinning {turn.name}"
    :picking if bird.around.best_neighbor > 0 and not bird.around.has_room =>
      "Picking at the edge of a whirlpool"
    :picking => "Looking for scraps"
    :flying => "Flying to other water"
    :leaving => "Flying south"
    :gone => "Flew south"
    :arriving => "Flying in from the north"
  }
}

fn outlook(bird: Bird) -> Str {
  if bird.mind.has_left() { return "It put on enough fat for the journey." }
  if bird.mind.is_on_the_wing() { return "It can only guess what's below." }
  if not bird.mind.is_spinning() { return "Picking costs it nothing." }
  if bird.mind.seconds < memory_seconds { return "It's too soon to tell if this will pay." }
  if bird.vigor() > 1.1 { return "The swirls nearby are helping." }
  if bird.vigor() < 0.9 { return "The swirls nearby are spoiling its own." }
  "Its catch covers the effort."
}

fn fat_line(books: Account) -> Text {
  fat = books.fat().with_commas()
  if books.is_ready() { "Fat {fat}, ready to leave" } else { "Fat {fat} of {ready_fat}" }
}

fn account_line(books: Account) -> Text {
  (caught, cost) = (books.spinning_caught.with_commas(), books.spinning_cost.with_commas())
  "Spinning caught {caught} and cost {cost}. Picking caught {books.picking_caught.with_commas()}."
}

fn percent(count: Int) -> F64 { min(F64(count) / full_meter, 1.0) * 100.0 }

pub view BirdCard(bird: Bird, on.close) {
  <aside class="glass bird" aria-label="The bird you're watching">
    <header>
      <h2>"Phalarope {bird.band.with_commas()}"</h2>
      <button class="ghost icon small" aria-label="Stop watching" on.click={on.close()}>
        <Icon name={icons.x}/>
      </button>
    </header>
    <p><strong>{doing(bird)}</strong></p>
    <p>{outlook(bird)}</p>
    if not bird.mind.has_left() {
      <div class="lately">
        <div class="meter" aria-hidden="true">
          <span class="catch" style.width="{percent(bird.mind.recent_catch())}%"></span>
          <span class="effort" style.left="{percent(effort)}%"></span>
        </div>
        <p>
          "Caught {bird.mind.recent_catch()} in {memory_seconds} seconds. A spin costs {effort}."
        </p>
      </div>
    }
    <p class="fat"><strong>{fat_line(bird.account())}</strong></p>
    <p>{account_line(bird.account())}</p>
  </aside>
}
