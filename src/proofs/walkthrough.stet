// Why the steps before the first trial are all the forced moves that there are.
part of walkthrough

proof fn first_trial_ends_forced_moves(start: Position, steps: [Step], forced: Int) {
  require start.is_all_moves(steps), are_trials_needed(start, steps), 0 <= forced <= steps.size
  require every at in 0..forced { steps[at].tried is none }
  require forced == steps.size or steps[forced].tried is not none
  claim start.is_all_forced_moves(steps[..forced])
  claim start.after_all(steps[..forced]).is_finished()
    == (forced == steps.size and start.after_all(steps).is_finished())
}
