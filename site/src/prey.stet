// Where all of the prey is. Other modules can only move it by these methods, so the total is exact
// whatever the birds, the water and the viewer do.
import shading { Vec2 }
import ./shore { Bed, Cell, bed_under, cell_count }

pub const total = 600_000

// Nothing is sown into a cell that holds this many, or while no more than this has been eaten.
const full_cell = 500
const kept_for_blooms = 150_000

// One prey animal at the surface. `age` is the seconds since it was lifted.
pub data Speck { at: Vec2, age: F32 = 0 }

// `deep` has a count for each cell of the map, and `hatched` is all that has ever hatched.
pub type Prey {
  pub readonly deep: List<Size>,
  pub readonly surface: List<Speck>,
  pub readonly eaten: Size,
  pub readonly hatched: Size = 0,
} where deep.size == cell_count
  claim @deep.sum() + @surface.size + @eaten == total
  // No speck is ever on the salt.
  claim every speck in @surface { shore.is_wet(speck.at) }
  // Nor does any prey lie under it, where no swirl could reach.
  claim every cell in 0..cell_count { @deep[cell] == 0 or shore.is_wet(shore.center_of(cell)) }

// How much prey is in each of the three places.
pub data Tally { deep: Int, surface: Int, eaten: Int }

// The lake begins picked clean, and is stocked by `hatch`.
pub fn Prey.new() -> Prey {
  Prey { deep: List.filled(cell_count, 0), surface: [], eaten: total }
}

// How many have ever been eaten at the surface. Only `eat` changes this.
pub spec fn Prey.losses(self) -> Int { @eaten + @hatched - total }

pub fn Prey.tally(self) -> Tally {
  claim result.deep + result.surface + result.eaten == total
  claim result.deep >= 0 and result.surface == @surface.size and result.eaten == @eaten

  Tally { deep: @deep.sum(), surface: @surface.size, eaten: @eaten }
}

// What the birds have eaten feeds the next generation, so new prey comes out of that and no more.
pub fn Prey.hatch(edit self, cell: Bed, wanted: Size) {
  claim @deep == (old @deep).with_item_at(cell, old @deep[cell] + min(wanted, old @eaten))
  claim identical(@surface, old @surface)
  claim @hatched == old @hatched + min(wanted, old @eaten) and @losses() == old @losses()

  count = min(wanted, @eaten)
  @eaten -= count
  @hatched += count
  @deep[cell] += count
}

// Why most of a sowing was turned away.
pub type Refusal = patch_full | none_to_spare

// Hatches one in each of these cells that isn't full, until only the blooms' share is left.
pub fn Prey.sow(edit self, cells: [Bed]) -> ignorable Refusal? {
  claim is_sown(old self, self, cells) and @losses() == old @losses()
  claim identical(@surface, old @surface)
  claim is_explained(old self, self, cells, result)

  var sown = 0, is_short = false
  for done, cell in cells {
    invariant sown == old @eaten - @eaten
    invariant if is_short {
      @eaten <= kept_for_blooms
    } else {
      has_every_share(old self, self, cells[..done])
    }

    invariant if done > 0 and old @eaten <= kept_for_blooms { is_short }

    if @eaten <= kept_for_blooms {
      is_short = true
    } else if @deep[cell] < full_cell {
      @hatch(cell, 1)
      sown += 1
    }
  }

  if sown * 2 >= cells.size { none } else if is_short { :none_to_spare } else { :patch_full }
}

// Each cell has gained its share, or fewer if there's none left to spare. These rules spell out
// their numbers, so that they'd fail if a constant above were changed.
pub spec fn is_sown(was: Prey, now: Prey, cells: [Bed]) -> Bool {
  now.eaten >= min(was.eaten, 150_000)
    and (now.eaten <= 150_000 or has_every_share(was, now, cells))
    and every cell in 0..cell_count {
      0 <= now.deep[cell] - was.deep[cell] <= share_of(cell, was, cells)
    }
}

// As many of those that fall on a cell as it has room for.
spec fn share_of(cell: Cell, was: Prey, cells: [Bed]) -> Int {
  min(cells.count(it => it == cell), max(500 - was.deep[cell], 0))
}

spec fn has_every_share(was: Prey, now: Prey, cells: [Bed]) -> Bool {
  every cell in 0..cell_count {
    now.deep[cell] == was.deep[cell] + share_of(cell, was, cells)
  }
}

// There's a reason just when more than half was turned away, and it's a true one. Full cells only
// get the blame if they alone turned prey away.
pub spec fn is_explained(was: Prey, now: Prey, cells: [Bed], refusal: Refusal?) -> Bool {
  turned_away = cells.size - (was.eaten - now.eaten)
  (refusal is not none) == (turned_away * 2 > cells.size)
    and (refusal != :none_to_spare or now.eaten <= 150_000)
    and (refusal != :patch_full or (was.eaten > 150_000 and has_every_share(was, now, cells)))
}

// Brings one up from straight below this place, if there's one there.
pub fn Prey.lift(edit self, at: Vec2) {
  proved require shore.is_wet(at)
  spec cell = bed_under(at)
  claim if old @deep[cell] == 0 { identical(self, old self) }
  claim if old @deep[cell] > 0 {
    @deep == (old @deep).with_item_at(cell, old @deep[cell] - 1)
      and identical(@surface, old @surface + [Speck { at }])
  }

  below = bed_under(at)
  if @deep[below] == 0 { return }
  @deep[below] -= 1
  @surface.push(Speck { at })
}

// Only prey at the surface can be eaten. The last speck takes this one's number.
pub fn Prey.eat(edit self, speck: Size) {
  require speck < @surface.size
  claim @eaten == old @eaten + 1 and @deep == old @deep
  claim identical(@surface, (old @surface).swap_removed(speck))

  _ = @surface.swap_remove(speck)
  @eaten += 1
}

// A speck swims straight back down. The last speck takes this one's number.
pub fn Prey.sink(edit self, speck: Size) {
  require speck < @surface.size
  spec cell = bed_under(old @surface[speck].at)
  claim @deep == (old @deep).with_item_at(cell, old @deep[cell] + 1)
  claim identical(@surface, (old @surface).swap_removed(speck))

  @deep[bed_under(@surface.swap_remove(speck).at)] += 1
}

// Each speck goes with the water that it's in, unless that would strand it on the salt.
pub fn Prey.drift(edit self, velocities: [Vec2], seconds: F32) {
  require velocities.size == @surface.size
  claim @deep == old @deep and @eaten == old @eaten and @surface.size == old @surface.size
  claim every index, was in old @surface {
    identical(@surface[index], drifted(was, velocities[index], seconds))
  }

  for index, edit speck in @surface {
    moved = speck.at + velocities[index] * seconds
    if shore.is_wet(moved) { speck.at = moved }
    speck.age += seconds
  }
}

spec fn drifted(speck: Speck, velocity: Vec2, seconds: F32) -> Speck {
  downstream = speck.at + velocity * seconds
  Speck {
    at: if shore.is_wet(downstream) { downstream } else { speck.at },
    age: speck.age + seconds,
  }
}
