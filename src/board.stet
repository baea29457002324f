// An exercise with a plan on it, and that plan's verdict.
import ./exercise { Exercise }
import ./plan { Stretch }
import ./verdict { Verdict }

pub type Board {
  pub readonly drill: Exercise,
  pub readonly stretches: List<Stretch>,
  pub readonly judged: Verdict,
}
  // **The same plan always gives the same minutes,** however it was drawn, undone or reopened.
  claim @judged == verdict.judge(@drill, @stretches)

// Fails if a stretch has a flaw.
pub fn Board.new(take drill: Exercise, take stretches: List<Stretch>) -> Board {
  for stretch in stretches {
    if stretch.flaw(drill) is some(flaw) { fail flaw }
  }

  judged = verdict.judge(drill, stretches)
  Board { drill, stretches, judged }
}
