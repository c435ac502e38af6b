import ./meters { Reading }
import ./samples { actual, closing, estimate, opening, supply_of }

fn billed_at(multiplier: Multiplier, histories: List<List<Reading>>) -> List<i128?> {
  amounts(periods.periods_of(supply_of(histories)), multiplier)
}

test "an actual period gets the nearest whole number, whatever was rounded before it" {
  readings: List<Reading> = [actual(0, 0), actual(10, 1), actual(20, 2), actual(30, 2)]
  expect billed_at(0.5, [readings]) == [1, 1, 0]
  expect billed_at(0.499999, [readings]) == [0, 0, 0]
  expect billed_at(40, [readings]) == [40, 40, 0]
}

test "estimates don't change the total, whether they stand or are corrected" {
  expect billed_at(0.5, [[actual(0, 0), actual(30, 15)]]) == [8]
  expect billed_at(0.5, [
    [actual(0, 0), estimate(10, 5), estimate(20, each(10, 900)), actual(30, 15)],
  ]) == [3, 2, 3]
}

test "small products aren't all rounded away" {
  expect billed_at(0.4, [[actual(0, 0), estimate(10, 1), estimate(20, 2), actual(30, 3)]])
    == [0, 1, 0]
}

test "a discarded reading doesn't change the total" {
  discarded = Reading { day: 10, value: 0, kind: :discarded }
  expect billed_at(0.5, [[actual(0, 0), discarded, actual(20, 10)]]) == [3, 2]
}

test "a total is rounded once across a replacement" {
  expect billed_at(0.5, [[actual(0, 0), closing(20, 3)], [opening(20, 0), actual(40, 3)]]) == [3]
  expect billed_at(0.5, [
    [actual(0, 0), estimate(10, 1), closing(20, 3)],
    [opening(20, 0), estimate(30, 2), actual(40, 3)],
  ]) == [1, 2, 0]
}

test "provisional use is rounded as a total too, and apart from the use after it" {
  expect billed_at(0.5, [
    [estimate(0, 0), estimate(10, 5), estimate(20, 10), actual(30, 15), actual(40, 20)],
  ]) == [3, 2, 3, 3]
}

test "a flagged period isn't billed, and rounding starts afresh after it" {
  expect billed_at(0.5, [
    [actual(0, 0), estimate(10, 5), closing(20, 7)],
    [opening(20, 0), closing(30, 900)],
    [opening(30, 0), estimate(40, 2), actual(50, 7)],
  ]) == [3, none, 3]
}
