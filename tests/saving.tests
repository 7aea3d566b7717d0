// Users keep the package's values inside their own saved types. A line such as `is Shown` on one of
// those values can stop that from compiling, so `Saved` has a field for each kind.

import bytes { Bytes }
import json { Json }
import shuffles { Finding, Move, Step, Survivors }

data Saved is Json, Bytes { routine: List<Step>, moves: List<Move>, survivors: Survivors }

test "steps, moves and counts read back as they were saved" (saved: Saved) {
  expect json.decode<Saved>(json.encode(saved)) == saved
  expect bytes.try_decode<Saved>(bytes.encode(saved)) == saved
}

data Report is Json, Bytes { findings: List<Finding> }

test "an audit's findings print, and read back as they were saved" {
  report = Report { findings: shuffles.audit([:pile_deal(7, 0)], 52, 100, _ => 0).findings }
  expect "{report.findings[3]}" == "Top item's place: average 7.000, fair deck 25.500, gap 0.846"
  expect json.decode<Report>(json.encode(report)) == report
  expect bytes.try_decode<Report>(bytes.encode(report)) == report
}
