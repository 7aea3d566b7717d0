// Shuffles a suit and undoes that, audits some routines on a full deck, finds how often to repeat
// one, and shows how many ideal riffles the deck needs.

import random
import shuffles { Step }

const deck_size = 52
const trials = 1000

fn shuffle_a_suit(edit rng: random.Rng) {
  cards = "A 2 3 4 5 6 7 8 9 10 J Q K".words().list()
  routine: List<Step> = [:riffle(20), :overhand(70), :cut(40)]
  shuffled = shuffles.perform(routine, cards, n => rng.below(n))

  Console.print("Shuffled  {shuffled.items.join(" ")}")
  for move in shuffled.record.moves { Console.print("  by {move}") }
  Console.print("Undone    {shuffled.record.undo(shuffled.items).join(" ")}")
}

fn audit_routines(edit rng: random.Rng) {
  riffle = Step.riffle(25)
  routines: List<(Str, List<Step>)> = [
    ("3 cuts", List.filled(3, Step.cut(50))),
    ("5 overhand shuffles", List.filled(5, Step.overhand(80))),
    ("a deal into 5 piles", [:pile_deal(5, 3)]),
    ("3 clumsy riffles", List.filled(3, Step.riffle(60))),
    ("a casino's routine", [riffle, riffle, :overhand(90), riffle, :cut(30)]),
    ("7 ideal riffles", List.filled(7, Step.riffle(0))),
    ("12 ideal riffles", List.filled(12, Step.riffle(0))),
  ]

  for (name, routine) in routines {
    Console.print("\nAn audit of {name} on {deck_size} cards")
    Console.print("{shuffles.audit(routine, deck_size, trials, n => rng.below(n))}")
  }

  Console.print("\nFive signs can catch a routine, but they can't show that one is fair.")
}

fn repeat_a_routine(edit rng: random.Rng) {
  routine: List<Step> = [:riffle(25), :cut(30)]
  Console.print("\nRepeating a clumsy riffle and a cut until no gap is above 0.1")
  repeats = shuffles.repeats_needed(routine, deck_size, trials, 0.1, 30, n => rng.below(n))
  Console.print("{repeats}")
}

fn chart_ideal_riffles() {
  Console.print("\nDistance from uniform, by the number of ideal riffles")
  for riffles in 1..=12 {
    distance = shuffles.riffle_distance(deck_size, riffles)
    bar = "#".repeat((distance * 50.0).ceil().to_int_clamped(0, 50))
    Console.print("{riffles}".pad_start(2) + "  {distance.to_fixed(3)}  {bar}")
  }

  Console.print("To get within 0.05, riffle {shuffles.recommended_riffles(deck_size, 0.05)} times.")
}

fn main() {
  var rng = random.new(7)  // A fixed seed gives the same shuffles on every run.
  shuffle_a_suit(edit rng)
  audit_routines(edit rng)
  repeat_a_routine(edit rng)
  chart_ideal_riffles()
}
