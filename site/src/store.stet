// The owner's cafe, which is saved in the browser. Every change to it can be undone.
import storage
import extra/undo { History }
import ./rules/cafe { Cafe }
import ./rules/sample

var history = History<Cafe>.new(max_steps: 100)

// Only this area outlasts a crash. Once another tab has saved, an Undo here would erase its work.
live saved = storage.slot("cafe", sample.cafe(), area: :unsent, on.outside_change: @history.clear())

// Earlier versions of the page saved here, so this stands in until the first change.
live earlier = storage.slot("cafe", sample.cafe())
live has_saved = @saved.found is not none or @saved.is_unreadable

pub live cafe: Cafe = if @has_saved { @saved.value } else { @earlier.value }
pub live is_sample = @cafe == sample.cafe()
pub live is_unreadable = if @has_saved { @saved.is_unreadable } else { @earlier.is_unreadable }
pub live can_undo = @history.can_undo()
pub live can_redo = @history.can_redo()

pub fn change(make_change: fn(edit Cafe)) { _ = change_if(_ => true, make_change) }

// Another tab may have saved since the owner was shown the cafe, so `is_allowed` is asked about the
// newest. Returns false, and changes nothing, if it refuses.
pub fn change_if(is_allowed: fn(Cafe) -> Bool, make_change: fn(edit Cafe)) -> Bool {
  var changed = newest()
  if not is_allowed(changed) { return false }
  @history.change(edit changed, make_change)
  @saved.set(changed)
  true
}

// Another tab may get there first, either with this very replacement or with some other change.
pub type Replacing = done | done_elsewhere | overtaken

// Changes nothing unless the cafe is still the one that's expected.
pub fn replace_cafe(expected: Cafe, replacement: Cafe) -> Replacing {
  if change_if(cafe => cafe == expected, cafe => cafe = replacement) { return :done }
  if @cafe == replacement { :done_elsewhere } else { :overtaken }
}

pub fn undo() {
  var changed = newest()
  if @history.undo(edit changed) { @saved.set(changed) }
}

pub fn redo() {
  var changed = newest()
  if @history.redo(edit changed) { @saved.set(changed) }
}

// Takes in another tab's change, even if this tab hasn't yet heard of it.
pub fn newest() -> Cafe {
  @saved.read_again()
  @cafe
}
