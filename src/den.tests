pub fn with_current(dens: Dens, den: Den) -> Dens { Dens { ..dens, current: den } }

pub fn reseeded(dens: Dens, seed: Int) -> Dens { Dens { ..dens, rng: random.new(seed) } }

test "a den's cells are the nine that it has" (den: Den, cell: Cell) {
  expect Set.of(den.cells()).size == 9 and den.cells().all(own => den.has(own))
  expect den.cells().has(cell) == den.has(cell)
}
