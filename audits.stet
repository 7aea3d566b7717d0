// Tallies the signs of many shuffled decks, and compares them with a fair deck's.

import big { Integer }
import bytes { Bytes }
import json { Json }
import unicode
import ./fair_decks { FairDeck }
import ./orders
import ./signs { Sign }

// What an audit found for one sign. Each F64 is the nearest to the exact value.
pub data Finding {
  sign: Sign,
  // How many trials gave each value, from 0 to the number of items.
  tally: List<Size>,
  average: F64,
  fair_average: F64,
  // Over all values, the largest difference between the share of trials at or below that value and
  // a fair deck's chance of that.
  gap: F64,
}

// Other packages can't print a record that holds a list unless it says how.
pub Finding is Shown {
  fn text(self) -> Text {
    averages = "average {@average.to_fixed(3)}, fair deck {@fair_average.to_fixed(3)}"
    "{@sign.title}: {averages}, gap {@gap.to_fixed(3)}"
  }
}

// A type that's Shown can only be saved in the formats that it names.
pub Finding is Json, Bytes

pub type Audit {
  pub readonly size: Size,
  pub readonly trials: Size,
  // There's one for each sign, in the order of `Sign.all`.
  pub readonly findings: List<Finding>,
}
  claim @findings.size == Sign.all.size

pub Audit is Equal

pub fn Audit.finding(self, sign: Sign) -> read Finding { @findings[Int(sign)] }

// Returns the finding with the largest gap. A tie goes to the earlier sign.
pub fn Audit.worst(self) -> read Finding {
  claim every finding in @findings { not (finding.gap > result.gap) }

  @findings.max_by(finding => finding.gap) else panic("each sign has a finding")
}

// Returns how large a gap may be put down to luck.
pub fn Audit.margin(self) -> F64 { margin_for(@trials) }

// Whether the worst gap is above the margin. A routine that isn't caught may still be unfair, since
// it may leave order of a kind that the five signs don't show.
pub fn Audit.is_caught(self) -> Bool { @worst().gap > @margin() }

// The verdict never says "fair", because an audit can't show that.
fn Audit.verdict(self) -> Str {
  // No gap is above 1.
  if @margin() >= 1.0 { return "too few trials to catch anything" }
  if @is_caught() { "caught" } else { "not caught by these five signs" }
}

pub Audit is Shown {
  fn text(self) -> Text {
    var rows: List<List<Text>> = [["Sign", "Average", "Fair deck", "Gap"]]
    for finding in @findings {
      rows.push([
        finding.sign.title,
        finding.average.to_fixed(3),
        finding.fair_average.to_fixed(3),
        finding.gap.to_fixed(3),
      ])
    }

    """
      {unicode.format_table(rows, [:left, :right, :right, :right]).trim_end()}
      Worst sign: {@worst().sign.title}
      Margin for luck: {@margin().to_fixed(3)} in {@trials.with_noun("trial", "trials")}
      Verdict: {@verdict()}
      """
  }
}

pub fn margin_for(trials: Size) -> F64 { 2.0 / F64(trials).sqrt() }

// An audit that's under way. It keeps no decks, so it doesn't grow with its trials.
pub type Tallies { pub readonly size: Size, pub readonly trials: Size, by_sign: List<List<Size>> }
  // Every trial is counted exactly once for each sign.
  claim @by_sign.size == Sign.all.size
  claim every tally in @by_sign { tally.size == @size + 1 and tally.sum() == @trials }

pub fn Tallies.new(size: Size) -> Tallies {
  claim result.size == size and result.trials == 0
  claim every sign: Sign {
    every value in 0..size + 1 { result.count(sign, value) == 0 }
  }

  Tallies { size, trials: 0, by_sign: Sign.all.map(_ => List<Size>.filled(size + 1, 0)) }
}

// Counts one more trial, which left the deck in this order.
pub fn Tallies.add(edit self, order: [Size]) {
  proved require order.size == @size and @size >= 1 and orders.is_order(order)
  claim @size == old @size and @trials == old @trials + 1
  claim every sign: Sign {
    every value in 0..@size + 1 {
      @count(sign, value) == (old self).count(sign, value) + Int(sign.value_for(order) == value)
    }
  }

  values = signs.values_in(order)
  for sign in Sign.all { @by_sign[Int(sign)][values.of(sign)] += 1 }
  @trials += 1
}

pub fn Tallies.compared_with(self, fair: FairDeck) -> Audit {
  proved require fair.size == @size
  claim result.size == @size and result.trials == @trials
  claim every sign: Sign {
    result.finding(sign).sign == sign and result.finding(sign).tally == @by_sign[Int(sign)]
  }

  findings = Sign.all.map(sign => finding_for(sign, @by_sign[Int(sign)], @trials, fair))
  Audit { size: @size, trials: @trials, findings }
}

fn finding_for(sign: Sign, tally: [Size], trials: Size, fair: FairDeck) -> Finding {
  proved require tally.size == fair.size + 1 and tally.sum() == trials

  Finding {
    sign,
    tally,
    average: fair_decks.average_of(tally.map(count => Integer.from_int(count))),
    fair_average: fair.average(sign),
    gap: fair.gap(sign, tally, trials),
  }
}

// Whether each sign's tally counts these decks, each exactly once and under its true value.
pub spec fn Audit.has_tallied(self, decks: [List<Size>]) -> Bool {
  @trials == decks.size and every sign: Sign {
    finding = @finding(sign)
    finding.sign == sign
      and finding.tally.size == @size + 1
      and every value, count in finding.tally {
        count == decks.count(deck => sign.value_for(deck) == value)
      }
  }
}

// This is the earlier name of `has_tallied`, which users' claims may have.
pub spec fn Audit.counts(self, decks: [List<Size>]) -> Bool { @has_tallied(decks) }

pub spec fn Tallies.has_tallied(self, decks: [List<Size>]) -> Bool {
  @trials == decks.size and every sign: Sign {
    every value in 0..@size + 1 {
      @count(sign, value) == decks.count(deck => sign.value_for(deck) == value)
    }
  }
}

pub spec fn Tallies.count(self, sign: Sign, value: Int) -> Int {
  require 0 <= value <= @size

  @by_sign[Int(sign)][value]
}
