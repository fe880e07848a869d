import ./sketches { row, square_camp, square_night }

fn copies(target: Tent) -> Watch { Watch { target, habit: :copies } }
fn swaps(target: Tent) -> Watch { Watch { target, habit: :swaps } }

fn chart_of(sketches: [Str]) -> List<Row> { sketches.map(sketch => row(sketch)) }

test "a blank chart leaves every neighbor open, with either habit" {
  choices = open_choices(square_camp(), chart_of(["", "", "", ""]))
  expect choices[0] == []
  expect choices[2] == [copies(1), swaps(1), copies(3), swaps(3)]
}

test "one pair of beats settles the habit, and two that differ rule out the neighbor" {
  camp = square_camp()
  expect fitting_watches(camp, chart_of(["**", "", "", ".*"]), 3)
    == [copies(0), copies(2), swaps(2)]
  expect fitting_watches(camp, chart_of(["**", "", "", ".*o"]), 3) == [copies(2), swaps(2)]
}

test "a tent doesn't watch a neighbor who can only get the message through it" {
  choices = open_choices(square_camp(), chart_of(["**o", "", "", ".**o"]))
  expect choices[1].size == 4
  cut_off = open_choices(square_camp(), chart_of(["**o", "", "", ".*o"]))
  expect cut_off[1] == [copies(0), swaps(0)]
  expect cut_off[2] == [copies(1), swaps(1)]
}

test "deduction fills in the chart, and needs a clue for every habit and every beat" {
  (camp, answer) = (square_camp(), square_night())
  clues = chart_of(["**o*oooo", ".*", "..o", "...oo"])
  expect deduce(camp, clues).chart == chart_of(["**o*oooo", "o**o*ooo", "**oo*o**", "***oo*o*"])
  expect fixes(camp, clues, answer)
  expect not fixes(camp, chart_of(["**o*oooo", "", "..o", "...oo"]), answer)
  expect not fixes(camp, chart_of(["**o*.ooo", ".*", "..o", "...oo"]), answer)
}
