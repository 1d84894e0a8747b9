// Compares whole reports with those of the slow version in reference.tests, byte for byte.
import ./assessment { assess }
import ./festival { Festival, Step }
import ./reference
import ./report { report_text }
import ./samples

fn expect_reference_report(festival: Festival, step: Step = 1) {
  expect_same_lines(
    report_text(festival, assess(festival, :whole_days, step)),
    reference.report(festival, step),
  )
}

fn expect_reference_report_by_period(festival: Festival, step: Step = 1) {
  outcome = assess(festival, :by_period, step)
  expect_same_lines(
    report_text(festival, outcome),
    reference.report_by_period(festival, outcome.plan),
  )
}

fn expect_same_lines(printed: Str, expected: Str) {
  expected_lines = expected.lines()
  for index, line in printed.lines() { expect line == expected_lines[index] }
  expect printed == expected
}

test "the report is the reference's, for a small festival" (seed: u32) {
  expect_reference_report(samples.random_festival(seed))
}

test "the report is the reference's, for a town" (seed: u32, size: u8) {
  expect_reference_report(samples.random_town(seed, 12, size))
}

test "the report is the reference's, at the extremes" (seed: u32, size: u8) {
  expect_reference_report(samples.random_extreme(seed, 8, size))
}

test "the report is the reference's, when everything ties" (seed: u32) {
  expect_reference_report(samples.random_grid(seed, 40))
}

test "the report is the reference's, when a share is exactly on a boundary" {
  (count, metres) = (each(8, 20), F64(each(10..40)))
  expect_reference_report(
    samples.around_home(List.filled(count, samples.stage(samples.east(metres), 120, 103)), 40)
  )
}

test "the report is the reference's, for thousands of buildings" {
  set_time_limit(120s)
  expect_reference_report(samples.random_town(each(1..4), 10, 6000))
}

test "the report by period is the reference's, for a small festival" (seed: u32) {
  expect_reference_report_by_period(
    each(samples.random_festival(seed), samples.random_grid(seed, 10))
  )
}

test "the report by period is the reference's, for a town and at the extremes" (seed: u32) {
  expect_reference_report_by_period(
    each(samples.random_town(seed, 6, 30), samples.random_extreme(seed, 3, 20))
  )
}

test "the report is the reference's, when cells are long" (seed: u32) {
  festival = samples.random_long_cells(seed)
  expect_reference_report(festival)
  expect_reference_report_by_period(festival)
}

test "the report in steps is the reference's" (seed: u32, step: Step) {
  festival = each(
    samples.random_town(seed, 12, 100),
    samples.random_extreme(seed, 8, 100),
    samples.random_grid(seed, 40),
  )
  expect_reference_report(festival, step)
}

test "the report by period and in steps is the reference's" (seed: u32, step: Step) {
  expect_reference_report_by_period(
    each(samples.random_festival(seed), samples.random_town(seed, 6, 30)),
    step,
  )
}
