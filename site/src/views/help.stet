import icons { Icon }
import widgets/dialog
import widgets/shortcuts
import ../commands
import ../rules/chart { Blink, Habit, Row, blank_row, carried_forward }
import ./bulb { Bulb }

const example: Row = [
  Blink.lit,
  Blink.lit,
  Blink.dark,
  Blink.lit,
  Blink.dark,
  Blink.dark,
  Blink.dark,
  Blink.dark,
]

pub view HelpButton() {
  var is_open = false

  <button aria-label="How to play" on.click={@is_open = true}>
    <Icon name={icons.circle_question_mark}/><span class="wide-only">"How to play"</span>
  </button>
  if @is_open {
    <dialog.Dialog class="help" aria-label="The rules" on.close={@is_open = false}>
      <h2 tabindex="-1" autofocus>"How to play"</h2>
      <Rules/>
      <Method/>
      <details>
        <summary>"Keyboard shortcuts"</summary><shortcuts.Sheet commands={commands.all}/>
      </details>
      <footer><button class="primary" on.click={@is_open = false}>"Lights out"</button></footer>
    </dialog.Dialog>
  }
}

view Rules() {
  <p>
    "After lights out, Ada blinks an eight-beat message over and over, so beat 1 follows beat 8. "
    "Everyone else watches one tent, and repeats it "<strong>"one beat later"</strong>". "
    "A few mischief makers swap light for dark. If Ben and Cleo both watched Ada, you might see this:"
  </p>
  <div
    class="example"
    role="img"
    aria-label="Ben's row is Ada's, a beat later. Cleo's is the opposite of Ben's."
  >
    <ExampleRow label="Ada sends" row={example}/>
    <ExampleRow label="Ben copies" row={carried_forward(blank_row, example, Habit.copies)}/>
    <ExampleRow label="Cleo swaps" row={carried_forward(blank_row, example, Habit.swaps)}/>
  </div>
  <p>
    "You saw only scraps. Find every arrow, every mischief maker and every blink. "
    "There's just one answer, and you never need to guess."
  </p>
}

view ExampleRow(label: Str, row: Row) {
  <span>{label}</span>
  for beat, blink in row key beat { <Bulb blink={blink} is_clue={true}/> }
}

view Method() {
  <ol>
    <li>
      <strong>"Pick a tent."</strong>
      " Dotted lines lead to the tents that it can see. Trees hide the rest."
    </li>
    <li>
      <strong>"Rule neighbors out."</strong>
      " Nobody copies on one beat and swaps on another. Press × beside Watch to cross a neighbor "
      "off, and again to lift the cross. A cross goes one way, and is accepted right or wrong. The "
      "chart counts the neighbors that are left."
    </li>
    <li>
      <strong>"Trace back."</strong>
      " Every chain leads back to Ada, so nobody watches a tent that could only get the message "
      "through them. Trace back shades those tents, and offers to cross them off. A way back "
      "follows a tent's arrow, or if it has none, any neighbor that isn't crossed off. If tents are "
      "cut off, with no way back at all, one of their arrows or crosses is wrong."
    </li>
    <li>
      <strong>"Draw the arrow"</strong>
      " by dragging from the watcher, or by pressing Watch. If the blinks are opposite, turn on "
      "Mischief maker. An arrow stays unless something rules it out, so it may still be wrong. "
      "Drawing it lifts its cross, and crossing it off erases it. Draw last arrows, by the chart, "
      "draws the arrow of every tent that has 1 left, unless something rules it out."
    </li>
    <li>
      <strong>"Fill in the blinks."</strong>
      " Press a square for lit, again for dark and again for blank. Carry blinks fills in all "
      "that follow from your arrows, unless your notes disagree."
    </li>
    <li>
      <strong>"Ask for a hint"</strong>
      " if you're stuck. It finds mistakes first, including a wrong cross. Then it names the next "
      "tent to look at, or a view that you need to cross off before that."
    </li>
  </ol>
}
