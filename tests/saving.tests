// Users keep the package's values inside their own saved types. A line such as `is Shown` on one of
// those values can stop that from compiling, so `Saved` has a field for each kind.

import bytes { Bytes }
import codec
import json { Json }
import random
import shuffles { Finding, Move, Record, Step, Survivors }
import ./helpers/numbers { Answers, no_number }

data Saved is Json, Bytes { routine: List<Step>, moves: List<Move>, survivors: Survivors }

test "steps, moves and counts read back as they were saved" (saved: Saved) {
  expect json.decode<Saved>(json.encode(saved)) == saved
  expect bytes.try_decode<Saved>(bytes.encode(saved)) == saved
}

data Game is Json, Bytes { routine: List<Step>, moves: List<Move> }

fn replayed(moves: [Move], cards: Str) -> List<Char> {
  var record = Record.new(cards.size)
  for move in moves { record.add(move) }
  record.apply(cards.char_list())
}

// The package wrote these before it had weaves, for a shuffle of A to F with the seed 7.
const old_json = `{"routine":[{"riffle":20},{"overhand":70},{"pile_deal":[3,5]},{"cut":40}],`
  + `"moves":[{"riffle":["bottom","top","top","top","top","bottom"]},{"overhand":[1,1,1,3]},`
  + `{"pile_deal":[3,[1,1,1,1,1,1]]},{"cut":3}]}`

const old_hex = "823407355a64c1e95066c08d25c02c7bc02c7bc02c7bc02c7bc08d25c19de64401010103c235ad03"
  + "46010101010101c195db0364c1e95014c19de61846c235ad0305c195db1828"

test "a routine and moves that were saved earlier read back, and give the same shuffle" {
  game = json.decode<Game>(old_json)
  old_bytes = codec.from_hex(old_hex) else panic("that's hex")
  expect bytes.try_decode<Game>(old_bytes) == game
  expect game.routine == [:riffle(20), :overhand(70), :pile_deal(3, 5), :cut(40)]
  expect replayed(game.moves, "ABCDEF") == "DEFBCA".char_list()

  var rng = random.new(7)
  expect shuffles.plan(game.routine, 6, n => rng.below(n)).moves == game.moves
}

test "a routine of weaves and a weave's moves read back as they were saved" {
  var answers = Answers([50, 19, 20, 0, 99])
  moves = shuffles.plan([:weave(:out, 20)], 6, n => answers.below(n)).moves
  game = Game { routine: [:weave(:out, 5), :cut(40), :weave(:in, 0)], moves }

  read_back =
    each(json.try_decode<Game>(json.encode(game)), bytes.try_decode<Game>(bytes.encode(game)))
  expect read_back == game
  expect read_back is some(saved) and replayed(saved.moves, "ABCDEF") == "ABDCEF".char_list()
}

data Report is Json, Bytes { findings: List<Finding> }

test "an audit's findings print, and read back as they were saved" {
  report = Report { findings: shuffles.audit([:pile_deal(7, 0)], 52, 100, _ => 0).findings }
  expect "{report.findings[3]}" == "Top item's place: average 7.000, fair deck 25.500, gap 0.846"
  expect json.decode<Report>(json.encode(report)) == report
  expect bytes.try_decode<Report>(bytes.encode(report)) == report
}

test "a finding's JSON stays as it is" {
  saved = `{"sign":"neighbors","tally":[0,16,0],"average":1,"fair_average":0.5,"gap":0.5}`
  audit = shuffles.audit([], 2, 16, no_number)
  expect json.encode(audit.worst()) == saved
  expect json.decode<Finding>(saved) == audit.worst()
}

fn read_step(saved: Str) -> Step? {
  game = try json.try_decode<Game>(`{"routine":[` + saved + `],"moves":[]}`)
  game.routine[0]
}

test "a saved step that's out of range doesn't read back" {
  expect read_step(each(`{"riffle":101}`, `{"weave":["out",-1]}`, `{"pile_deal":[0,5]}`)) is none
  expect read_step(`{"weave":["out",100]}`) == :weave(:out, 100)
}

test "a saved move that's out of range doesn't read back" {
  expect json.try_decode<Move>(each(`{"overhand":[2,0,1]}`, `{"cut":-1}`)) is none
  expect json.try_decode<Move>(`{"overhand":[2,1]}`) == :overhand([2, 1])
}
