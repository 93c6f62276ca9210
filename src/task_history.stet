// One task's entries, as its own screen shows them.
import ./access { Viewer }
import ./counting
import ./entry { Charge }
import ./excerpt { EntryNumber, Excerpt }
import ./state { State }
import ./take_backs

pub fn get(db: State, viewer: Viewer, task_id: Int, through: EntryNumber?) -> Excerpt {
  charges = viewer.charges(db)
  own = excerpt.up_to(charges, through).filter(charge => charge.task_id == task_id)
  var history = Excerpt(db, viewer, own)
  history.effect = effect_on_launch(db, viewer, charges, task_id)
  if through is none and own.last() is some(latest) {
    history.take_back_until = take_backs.offered_until(db, viewer, latest.number)
  }

  history
}

// The days that the forecast's summary counts for the task.
fn effect_on_launch(db: State, viewer: Viewer, charges: [Charge], task_id: Int) -> Int {
  counted = counting.without_take_backs(db, viewer, charges)
  counted.sum(charge => if charge.task_id == task_id { charge.moved } else { 0 })
}
