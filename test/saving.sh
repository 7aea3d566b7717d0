#!/bin/sh
# A user can save steps and moves as JSON, and replay or undo the moves that they read back.
set -eu

. test/helpers/new_project.sh

cat > src/main.stet <<'END'
import json { Json }
import cards/shuffles { Move, Record, Step }

data Dealer is Json { routine: List<Step> }
data Game is Json { cards: List<Text>, moves: List<Move> }

fn record_of(moves: [Move], size: Size) -> Record {
  var record = Record.new(size)
  for move in moves { record.add(move) }
  record
}

fn main() {
  Console.print(json.encode(Dealer { routine: [:weave(:out, 5), :cut(40), :weave(:in, 0)] }))

  routine: List<Step> = [:riffle(0), :pile_deal(2, 0), :cut(0), :overhand(0)]
  shuffled = shuffles.perform<Text>(routine, ["A", "2", "3"], _ => 0)
  saved = json.encode(Game { cards: shuffled.items, moves: shuffled.record.moves })
  Console.print(saved)

  game = json.decode<Game>(saved)
  Console.print(record_of(game.moves, game.cards.size).undo(game.cards).join(" "))

  cut = json.decode<Move>(`{"cut":2}`)
  Console.print(record_of([cut], 5).apply<Text>(["A", "B", "C", "D", "E"]).join(" "))
}
END
expect_output <<'END'
{"routine":[{"weave":["out",5]},{"cut":40},{"weave":["in",0]}]}
{"cards":["3","2","A"],"moves":[{"riffle":["top","top","top"]},{"pile_deal":[2,[1,1,1]]},{"cut":1},{"overhand":[1,1,1]}]}
A 2 3
C D E A B
END
