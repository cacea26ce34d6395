pub fn chalk_at(column: floor.Column, row: floor.Row, score: Int = 0, gathered: Int = 0) -> Chalk {
  Chalk { cell: Cell { column, row }, score, gathered }
}
