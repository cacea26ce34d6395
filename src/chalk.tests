pub fn chalk_at(cell: Cell, score: Int, gathered: Int) -> Chalk { Chalk { cell, score, gathered } }
