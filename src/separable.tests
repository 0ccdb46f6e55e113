import ./levels { Levels }

// Each site is a row such as "#. #", with a space for a period that isn't used.
fn cells_of(rows: [Str], level_count: Size) -> (List<Cell>, List<Treatment>) {
  var cells = List<Cell>(), treatments = List<Treatment>()
  for site, row in rows {
    for period, mark in row.bytes {
      if mark == ' ' { continue }
      cells.push(Cell { site, level: period % level_count, weight: 1.0 })
      treatments.push(if mark == '#' { :treated } else { :control })
    }
  }

  (cells, treatments)
}

fn can_separate(rows: [Str], level_count: Size) -> Bool {
  (cells, treatments) = cells_of(rows, level_count)
  is_separable(Shape { sites: rows.size, levels: level_count }, cells, treatments)
}

test can_separate {
  ["    "], 1              => false
  ["..##"], 4              => false
  ["..##"], 2              => true
  [".#.#"], 2              => false
  ["..##", "..##"], 4      => false
  ["####", "...."], 4      => false
  ["..##", ".###"], 4      => true
  [". ##", ".###"], 4      => false
  [".#  ", "  #."], 4      => false
  [".# ", " .#", "# ."], 3 => true
  [".# ", " .#", ". #"], 3 => true
  [".# ", " #.", "# #"], 3 => false
}

test "a schedule is separable just if the levels leave something of its treatments" {
  level_count = each(1..=3)
  marks = [' ', '.', '#']
  for number in 0..3.pow(9) {
    text = List.filled_by(9, at => u8(marks[number / 3.pow(at) % 3])).into_text()
      else panic("it's ASCII")
    rows = [text[..3], text[3..6], text[6..]]
    (cells, treatments) = cells_of(rows, level_count)
    left = Levels.new(Shape { sites: 3, levels: level_count }, cells)
      .residuals(treatments.map(given => F64(Int(given == :treated))))
    expect can_separate(rows, level_count) == left.any(residual => residual.abs() > 1e-9)
  }
}
