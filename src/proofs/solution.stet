// Why the loop that gathers the steps keeps its claims.
part of solution

proof fn one_more_step(start: Position, steps: [Step], step: Step) {
  require start.allows_all(steps),
    are_trials_needed(start, steps),
    start.after_all(steps).allows(step)
  require step.tried is none or not start.after_all(steps).has_forced_move()
  claim start.allows_all(steps + [step]), are_trials_needed(start, steps + [step])
  claim identical(start.after_all(steps + [step]), start.after_all(steps).after(step.diamond))

  prove every at in 0..=steps.size { (steps + [step])[..at] == steps[..at] }
}

proof fn first_trial_ends_forced_moves(start: Position, steps: [Step], forced: Int) {
  require start.is_all_moves(steps), are_trials_needed(start, steps), 0 <= forced <= steps.size
  require every at in 0..forced { steps[at].tried is none }
  require forced == steps.size or steps[forced].tried is not none
  claim start.is_all_forced_moves(steps[..forced])
  claim start.after_all(steps[..forced]).is_finished()
    == (forced == steps.size and start.after_all(steps).is_finished())

  prove every at in 0..forced { steps[..forced][..at] == steps[..at] }

  if forced < steps.size { prove start.after_all(steps[..forced]).allows(steps[forced]) }
}
