// Why counting the blinks is enough to tell that a chart has stopped changing.
part of chart

proof fn row_count_tells_a_change(row: Row, earlier: Row) {
  require keeps(row, earlier)
  claim row == earlier
    or row.count(blink => blink is not none) > earlier.count(blink => blink is not none)
}

pub proof fn count_tells_a_change(chart: [Row], earlier: [Row]) {
  require keeps_all(chart, earlier)
  claim count_known(earlier) <= count_known(chart) <= chart.size * beats
  claim if count_known(chart) == count_known(earlier) { chart == earlier }

  if chart.size > 0 {
    spec last = chart.size - 1
    count_tells_a_change(chart[..last], earlier[..last])

    // The last row is either as it was, or has more blinks.
    row_count_tells_a_change(chart[last], earlier[last])
  }
}
