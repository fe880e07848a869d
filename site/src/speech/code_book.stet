// What the campers mean by their blinks.
import ../rules/camp { Tent }
import ../rules/chart { Blink }
import ../rules/night { Night }

// `opposite` is what the message says once light and dark have been swapped.
pub data Meaning { said: Str, opposite: Str }

const meanings = [
  Meaning { said: "Midnight feast in my tent", opposite: "No snacks left, go to sleep" },
  Meaning { said: "The coast is clear", opposite: "Counselor coming!" },
  Meaning { said: "It's only an owl", opposite: "It's definitely a bear" },
  Meaning { said: "Meet at the lake at dawn", opposite: "Everyone sleep in" },
  Meaning { said: "Pancakes for breakfast", opposite: "Cold porridge again" },
  Meaning { said: "I found the missing frog", opposite: "Check your sleeping bags" },
  Meaning { said: "Look up, shooting stars", opposite: "Zip up, here comes rain" },
  Meaning { said: "Who has the marshmallows?", opposite: "I ate the marshmallows" },
  Meaning { said: "One more ghost story", opposite: "No more ghost stories, ever" },
  Meaning { said: "The canoe is tied up", opposite: "The canoe has left without us" },
  Meaning { said: "Best summer ever", opposite: "I want to go home" },
  Meaning { said: "These socks are clean", opposite: "Do not smell the socks" },
  Meaning { said: "The lake is warm", opposite: "I can't feel my toes" },
]

pub fn meaning_of(message: [Blink]) -> Meaning {
  var number = 0
  for blink in message { number = 2 * number + Int(blink) }

  meanings[number % meanings.size]
}

// A second mischief maker in a chain puts the message right again.
pub fn blinks_the_opposite(night: Night, tent: Tent) -> Bool {
  watch = night.campers[tent].watch else return false
  blinks_the_opposite(night, watch.target) != (watch.habit == :swaps)
}
