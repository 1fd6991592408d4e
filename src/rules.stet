// The rules about one piece of work, which `State.rules` puts to every change. They're written
// apart from the code that makes the changes, so that one slip can't be in both.
import ./work { Work }

// Each change adds one entry to the history, in the name of whoever made it, and leaves the rest.
pub fn is_recorded(before: Work?, after: Work?, user_id: Str) -> Bool {
  work = after else return false
  newest = work.history.last() else return false
  earlier = work.history[..work.history.size - 1]
  newest.stamp.by == user_id
    and if before is some(was) { earlier == was.history } else { earlier.is_empty() }
}
