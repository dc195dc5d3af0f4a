// The lines that end a report, which count its verdicts and the causes of its doubts.
part of report

spec fn written_ending(all: [Section], extras: Extras) -> [u8] {
  if extras.explanations {
    written_summary(all) + written_doubt_summary(all)
  } else {
    written_summary(all)
  }
}

pub fn ending(all: [Section], extras: Extras) -> Text {
  claim result.bytes == written_ending(all, extras)

  if extras.explanations { summary(all) + doubt_summary(all) } else { summary(all) }
}

spec fn written_summary(all: [Section]) -> [u8] {
  tally(all, :met)
    + " met, "
    + tally(all, :missed)
    + " missed, "
    + tally(all, :unknown)
    + " can't be judged\n"
}

spec fn tally(all: [Section], outcome: Verdict) -> [u8] {
  decimal_with_commas(all.count(section => section.verdict == outcome))
}

fn summary(all: [Section]) -> Text {
  claim result.bytes == written_summary(all)

  tallies = Verdict.all.map(outcome => {
    "{all.count(section => section.verdict == outcome).with_commas()} {outcome.label}"
  })

  tallies.join(", ") + "\n"
}

type Cause = generation(Generation) | saturation

fn Row.is_in_doubt_by(self, cause: Cause) -> Bool {
  :target(_, :unknown, some(explained)) = self else return false
  match cause {
    :generation(generation) => explained.doubts.any(doubt => doubt.generation == generation)
    :saturation => explained.is_saturated
  }
}

fn targets_in_doubt(all: [Section], cause: Cause) -> Int {
  claim result == all.sum(section => section.rows.count(row => row.is_in_doubt_by(cause)))

  all.flat_map(section => section.rows.filter(row => row.is_in_doubt_by(cause))).size
}

spec fn written_doubt_summary(all: [Section]) -> [u8] {
  "targets in doubt: ".bytes
    + doubt_tally(all, :generation(:first))
    + " by generation 1, "
    + doubt_tally(all, :generation(:second))
    + " by generation 2, "
    + doubt_tally(all, :generation(:third))
    + " by generation 3, "
    + doubt_tally(all, :saturation)
    + " by saturation\n"
}

spec fn doubt_tally(all: [Section], cause: Cause) -> [u8] {
  decimal_with_commas(all.sum(section => section.rows.count(row => row.is_in_doubt_by(cause))))
}

fn doubt_summary(all: [Section]) -> Text {
  claim result.bytes == written_doubt_summary(all)

  var text = "targets in doubt: "
  text.add("{targets_in_doubt(all, :generation(:first)).with_commas()} by generation 1, ")
  text.add("{targets_in_doubt(all, :generation(:second)).with_commas()} by generation 2, ")
  text.add("{targets_in_doubt(all, :generation(:third)).with_commas()} by generation 3, ")
  text + "{targets_in_doubt(all, :saturation).with_commas()} by saturation\n"
}
