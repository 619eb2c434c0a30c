part of picture

spec fn row_text(row: [Bool]) -> [u8] {
  row.map(is_filled => if is_filled { "#" } else { "." }).join("")
}

spec fn is_written(row: [Bool], text: [u8]) -> Bool {
  text.size == row.size and every x in 0..row.size {
    text[x] == if row[x] { '#' } else { '.' }
  }
}

proof fn row_is_written(row: [Bool]) {
  claim is_written(row, row_text(row))

  if row.size > 0 { row_is_written(row[..row.size - 1]) }
}
