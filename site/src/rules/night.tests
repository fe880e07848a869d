import ./sketches { row, square_camp, square_night }

test "a night that keeps the rules explains the scraps of its own chart, and no others" {
  scraps = [row("**......"), row("........"), row("..o....."), row("........")]
  expect square_night().explains(square_camp(), scraps)
  expect not square_night().explains(square_camp(), [row("o.......")] + scraps[1..])
  expect square_night().count_mischief() == 1
}

test "one wrong blink breaks the rules" {
  (tent, beat) = (each(0..4), each(0..8))
  var night = square_night()
  night.campers[tent].blinks[beat] = repeated(:swaps, night.campers[tent].blinks[beat])
  expect not night.is_lawful(square_camp())
}

test "nobody can watch through a tree, even if the blinks fit" {
  var night = square_night()
  night.campers[3] = Camper { ..night.campers[2], watch: Watch { target: 1, habit: :swaps } }
  expect not night.is_lawful(square_camp())
  expect night.is_lawful(Camp(square_camp().tents, []))
}

test "two tents can't just watch each other, whatever their hops" (hops: [u8; 4]) {
  var campers = List<Camper>()
  for tent, target in [none, some(0), some(3), some(2)] {
    watch = target.map(it => Watch { target: it, habit: :copies })
    campers.push(Camper { watch, hops: hops[tent], blinks: [:dark; beats] })
  }

  expect not Night { campers }.is_lawful(square_camp())
}
