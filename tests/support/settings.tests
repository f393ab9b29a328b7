// Settings for a test to generate. Each is one of four, from the least to the greatest.

import regime { Detector, Model }

pub type Pick = Int where 0 <= it <= 3
pub type Settings { gap: Pick, capacity: Pick, support: Pick, period: Pick }

pub fn Settings.detector<M: Model>(self, take model: M) -> Detector<M> {
  Detector.new(
    model,
    expected_gap: [1.01, 3.0, 10.0, 40.0][@gap],
    max_hypotheses: [1, 2, 9, 40][@capacity],
    min_support: [0.5, 0.6, 0.9, 0.99][@support],
    confirmation_period: [1, 2, 5, 8][@period],
  )
}
