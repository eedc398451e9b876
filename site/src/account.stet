// A bird's fat, and the lifetime account that it's worked out from.

// A bird with this much is ready to fly south.
pub const ready_fat = 600

pub data Account {
  came_with: Size,
  spinning_caught: Size = 0,
  spinning_cost: Size = 0,
  picking_caught: Size = 0,
}

pub fn Account.fat(self) -> Int {
  @came_with + @spinning_caught + @picking_caught - @spinning_cost
}

pub fn Account.is_ready(self) -> Bool { @fat() >= ready_fat }
