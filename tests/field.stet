// A battlefield for tests and timings, which is just a list of what a turret can see.

import turret { Enemy, Sensors, Sighting }

pub data Field { enemies: List<(Enemy, Sighting)> = [], has_round: Bool = true }

pub Field is Sensors {
  fn enemy_at(self, position: Size) -> Enemy? { @enemies.get(position).map(seen => seen.0) }

  fn sight(self, enemy: Enemy) -> Sighting? {
    @enemies.first_where(seen => seen.0 == enemy).map(seen => seen.1)
  }

  fn is_loaded(self) -> Bool { @has_round }
}

// Each enemy's health, distance and speed are 100, 200 and 300 more than its id.
pub fn with_enemies(ids: [Int]) -> Field {
  Field {
    enemies: ids.map(
      id => (Enemy { id }, Sighting { health: id +% 100, distance: id +% 200, speed: id +% 300 })
    ),
  }
}
