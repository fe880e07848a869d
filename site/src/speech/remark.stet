// One speech of the counselor's, and what she points at while she gives it.
import ../rules/board { Rejection }
import ../rules/camp { Tent }
import ../rules/chart { Beat, Evidence, Habit, beat_after }
import ../rules/geometry { Circle }
import ../rules/night { Watch }

pub type Tone = calm | hint | trouble | triumph

// How a watcher's blink compares with the target's blink of the beat before.
pub type Likeness = same | opposite

// A target's blink on this beat, together with the watcher's on the next.
pub data Pair { watcher: Tent, target: Tent, beat: Beat, likeness: Likeness }

fn Pair.has(self, tent: Tent, beat: Beat) -> Bool {
  (tent, beat) == (@target, @beat) or (tent, beat) == (@watcher, beat_after(@beat))
}

pub fn pairs_in(evidence: Evidence, watcher: Tent, target: Tent) -> List<Pair> {
  [
    Pair { watcher, target, beat: evidence.same, likeness: :same },
    Pair { watcher, target, beat: evidence.opposite, likeness: :opposite },
  ]
}

// A move that the counselor offers to make.
pub type Offer =
  | set_habit(Tent, Habit)
  | erase_arrow(Tent)
  | cross_off(Tent, List<Tent>)
  | lift_cross(Tent, Tent)
  | rub_out(List<(Tent, Beat)>)
  | explain(Tent, Watch)
  | draw(Tent, Watch)
  | carry
  | replay

// A move that the rules turned down. `last_arrows` has how many of them were rejected.
pub type Refusal =
  | arrow(watcher: Tent, target: Tent, rejection: Rejection)
  | last_arrows(Size)
  | carry

pub data Remark {
  tone: Tone = :calm,
  title: Text,
  lines: List<Text>,
  offer: Offer? = none,
  refusal: Refusal? = none,

  // The rest is only what she points at, and says nothing about what happened.
  pairs: List<Pair> = [],
  wrong_squares: List<(Tent, Beat)> = [],
  disputed_squares: List<(Tent, Beat)> = [],
  disputed_watchers: List<Tent> = [],
  shaded_tents: List<Tent> = [],
  trees: List<Circle> = [],
  dashed_arrow: (Tent, Tent)? = none,
}

// The buttons whose moves can be refused.
pub type Button = watch(watcher: Tent, target: Tent) | last_arrows | carry

// The counselor may be out of sight, and a button that was refused would then look dead. So a few
// words stand by it for as long as her reply lasts.
pub fn Remark.notice_by(self, button: Button) -> Text? {
  match try @refusal {
    :arrow(watcher, target, rejection) if button == :watch(watcher, target) => match rejection {
      :ruled_out(_) => "Arrow rejected for its beats"
      :makes_loop(_) => "Arrow rejected for a loop"

      // Only a drag can try these, since no lookout has a Watch for them.
      :is_sender | :out_of_sight => none
    }
    :last_arrows(count) if button == :last_arrows =>
      "{count.with_noun("arrow was", "arrows were")} rejected"
    :carry if button == :carry => @title
    else => none
  }
}

// What's drawn round a square that she speaks of.
pub type Ring = same | opposite | both | wrong | disputed

// How to ring a square, if the remark is about it. A lookout lines up only its own watcher's pairs,
// so it leaves out the rest.
pub fn Remark.ring_at(self, tent: Tent, beat: Beat, lookout_of: Tent? = none) -> Ring? {
  if @wrong_squares.has((tent, beat)) { return :wrong }
  if @disputed_squares.has((tent, beat)) { return :disputed }
  shown = @pairs.filter(pair => lookout_of is none or lookout_of == pair.watcher)
  likenesses = shown.filter(pair => pair.has(tent, beat)).map(pair => pair.likeness)
  if likenesses.is_empty() { return none }
  if likenesses.all(it => it == :same) { return :same }

  // A watcher's blink can be the same as one neighbor's and the opposite of another's.
  if likenesses.all(it => it == :opposite) { :opposite } else { :both }
}
