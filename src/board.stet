// An exercise with a plan on it, and that plan's verdict.
import ./exercise { Exercise }
import ./plan { Stretch }
import ./verdict { Verdict }

pub type Board {
  pub readonly drill: Exercise,
  pub readonly stretches: List<Stretch>,
  pub readonly judged: Verdict,
}
  // **No plan has a gap, or a step into water,** whether it was drawn or read from a file.
  claim plan.are_workable(@drill, @stretches)

  // **The same plan always gives the same minutes,** however it was drawn, undone or reopened.
  claim @judged == verdict.judge(@drill, @stretches)

// Fails if a stretch has a flaw.
pub fn Board.new(take drill: Exercise, take stretches: List<Stretch>) -> Board {
  // **Judging a plan always ends.**
  claim terminates

  claim succeeds == plan.are_workable(old drill, old stretches)
  claim if succeeds {
    result.drill == old drill and result.stretches == old stretches
  }

  for stretch in stretches {
    if stretch.flaw(drill) is some(flaw) { fail flaw }
  }

  judged = verdict.judge(drill, stretches)
  Board { drill, stretches, judged }
}

// The same plan, judged afresh with the starting wind throughout.
pub fn Board.without_changes(self) -> Board {
  claim result.drill == Exercise { ..@drill, changes: [] } and result.stretches == @stretches

  Board.new(Exercise { ..@drill, changes: [] }, @stretches) catch _ {
    panic("the wind has no part in a plan's flaws")
  }
}
