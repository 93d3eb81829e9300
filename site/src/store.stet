// The owner's cafe, which is saved in the browser. Every change to it can be undone.
import storage
import extra/undo { History }
import ./rules/cafe { Cafe }
import ./rules/sample

var history = History<Cafe>.new(max_steps: 100)

// Once another tab has saved, an Undo here would erase its work.
live saved = storage.slot("cafe", sample.cafe(), on.outside_change: @history.clear())

pub live cafe: Cafe = @saved.value
pub live is_sample = @cafe == sample.cafe()
pub live is_unreadable = @saved.is_unreadable
pub live can_undo = @history.can_undo()
pub live can_redo = @history.can_redo()

pub fn change(make_change: fn(edit Cafe)) {
  var changed = newest()
  @history.change(edit changed, make_change)
  @saved.set(changed)
}

pub fn undo() {
  var changed = newest()
  if @history.undo(edit changed) { @saved.set(changed) }
}

pub fn redo() {
  var changed = newest()
  if @history.redo(edit changed) { @saved.set(changed) }
}

fn newest() -> Cafe {
  @saved.read_again()
  @saved.value
}
