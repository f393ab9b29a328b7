// Feeds a century of the Nile's yearly flow to a detector, one year at a time. The flow is known to
// have dropped after 1898 (Cobb, "The Problem of the Nile", 1978).

import regime { Detector, Measurements }

const first_year = 1871

// The flow at Aswan, in hundreds of millions of cubic meters.
const flows = [
  1120, 1160, 963, 1210, 1160, 1160, 813, 1230, 1370, 1140, 995, 935, 1110, 994, 1020, 960, 1180,
  799, 958, 1140, 1100, 1210, 1150, 1250, 1260, 1220, 1030, 1100, 774, 840, 874, 694, 940, 833, 701,
  916, 692, 1020, 1050, 969, 831, 726, 456, 824, 702, 1120, 1100, 832, 764, 821, 768, 845, 864, 862,
  698, 845, 744, 796, 1040, 759, 781, 865, 845, 944, 984, 897, 822, 1010, 771, 676, 649, 846, 812,
  742, 801, 1040, 860, 874, 848, 890, 744, 749, 838, 1050, 918, 986, 797, 923, 975, 815, 1020, 906,
  901, 1170, 912, 746, 919, 718, 714, 740,
]

fn percent(probability: F64) -> Text { "{(100.0 * probability).to_fixed(1)}%" }

fn main() {
  model = Measurements(typical: 1000.0, spread: 300.0, noise: 150.0)
  var detector = Detector.new(model, expected_gap: 100.0, max_hypotheses: 40)

  Console.print("year  flow  years that still describe the present (75% sure)")
  for at, flow in flows {
    update = detector.observe(F64(flow))
    if at % 4 == 3 or update.change is not none {
      years = detector.relevant_past(0.75)
      Console.print("{first_year + at}  {"{flow}".pad_start(4)}  {"#".repeat(years)} {years}")
    }

    if update.change is some(change) {
      Console.print(
        "      Confirmed: a change in {first_year + change.start}, with {percent(change.support)} support"
      )
    }
  }

  Console.print("\nThe current regime most likely began in:")
  for guess in detector.likely_starts(3) {
    mean = guess.summary.mean.to_fixed(0)
    Console.print(
      "  {first_year + guess.start}  {percent(guess.probability()).pad_start(5)}  mean flow since: {mean}"
    )
  }

  next = detector.predict()
  Console.print(
    "Next year: {next.mean.to_fixed(0)}, give or take {next.standard_deviation().to_fixed(0)}"
  )
  Console.print("Probability discarded by pruning, in all: {detector.total_discarded.to_fixed(4)}")
}
