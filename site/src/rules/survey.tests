import ./samples { sample_berth }
import ./units { millimeter, tonne }

// The sample ship is held level, and low enough to press each block on her flat by 60 mm. That's a
// load of 18 t.
fn survey_at(offset_mm: Int, rating: Kilograms) -> Survey {
  var berth = sample_berth()
  if rating > 0 { berth.rating = rating }
  Survey(berth, Pose { offset: offset_mm * millimeter, lift: 1640 * millimeter, slope: 0 })
}

test "on the mark, the blocks under the keel share the load, and the spare ones are clear" {
  survey = survey_at(0, 30 * tonne)

  // Only seven ninths of the third block are under the keel.
  loads = List.filled(2, 0) + [14_001] + List.filled(13, 18 * tonne) + List.filled(5, 0)
  expect survey.readings.map(reading => reading.load) == loads
  expect (survey.count(:clear), survey.count(:loaded), survey.count(:crushed)) == (7, 14, 0)
  expect survey.total_load() == 248_001 and survey.peak_load() == 18 * tonne
}

test "the verdict changes exactly at 80% and at 100% of the rating" {
  expect survey_at(0, 22_500).verdict == :textbook
  expect survey_at(0, 22_499).verdict == :safe
  expect survey_at(0, 18_000).verdict == :safe
  expect survey_at(0, 17_999).verdict == :blocks_crushed
}

test "a millimeter past the leeway crushes the fittings" {
  sign = each(1, -1)
  expect survey_at(sign * 1000, 300 * tonne).crushed_fittings.is_empty()

  survey = survey_at(sign * 1001, 300 * tonne)
  expect survey.crushed_fittings.map(fitting => fitting.kind.label) == ["rudder", "sonar dome"]
  expect survey.verdict == :fitting_crushed
}

test "ahead of the mark, the keel lifts off the after blocks and digs into the forward ones" {
  readings = survey_at(900, 30 * tonne).readings.filter(it => it.block.at.abs() < 12_000_000)
  expect readings.first()?.state == :clear and readings.last()?.state == :crushed
}
