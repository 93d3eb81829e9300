// What the editors of computers and games share.
import ./wording { name_problem }

// A computer or a game, as it was when its editor opened. One that hasn't been saved yet has no id.
// `details` is all that the editor can change besides the name, so it leaves out a game's tick.
pub data Draft<T> { id: Int?, name: Text, details: T }

// Returns what keeps a draft from being saved under this name, given what the cafe lists now and
// any faults in the editor's other fields. If the draft is no longer listed just as it was, to save
// it would undo another tab's work, and nothing else is worth mending.
pub fn Draft.problems<T: Copy + Equal>(
  self,
  name: Str,
  listed: [Draft<T>],
  take faults: List<Text> = [],
) -> List<Text> {
  if @id is not none and not listed.has(self) {
    return ["It was changed in another tab. Cancel, and open it again."]
  }

  other_names = listed.filter(it => it.id != @id).map(it => it.name)
  if name_problem(name, other_names) is some(problem) { faults.insert(0, problem) }
  faults
}
