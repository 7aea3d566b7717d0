// Users keep the package's values inside their own saved types. A line such as `is Shown` on one of
// those values can stop that from compiling, so `Saved` has a field for each kind.

import bytes { Bytes }
import json { Json }
import shuffles { Move, Step, Survivors }

data Saved is Json, Bytes { routine: List<Step>, moves: List<Move>, survivors: Survivors }

test "steps, moves and counts read back as they were saved" (saved: Saved) {
  expect json.decode<Saved>(json.encode(saved)) == saved
  expect bytes.try_decode<Saved>(bytes.encode(saved)) == saved
}
