import ./weather { Conditions }

// A complete forecast, with a row for each stretch and a column for each hour.
pub data Grid { hours: Size, rows: List<List<Conditions>> }
  where hours > 0 and every row in rows { row.size == hours }

pub fn Grid.without_first_hours(self, count: Size) -> Grid {
  require count < @hours
  claim result.hours == @hours - count and result.rows.size == @rows.size
  claim every stretch in 0..@rows.size {
    every column in 0..result.hours {
      result.rows[stretch][column] == @rows[stretch][count + column]
    }
  }

  Grid { hours: @hours - count, rows: @rows.map(row => copy row[count..]) }
}
