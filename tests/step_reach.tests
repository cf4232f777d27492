import loadshare { Fraction, Pool, Range }
import ./sketch { PoolSketch, Step, multiples_in }
import ./sources { battery_and_plant, source, uneven_pair }

test "each source's ends are moved in to its multiples" {
  expect Pool(uneven_pair()).reach_in_steps("1") == Range { low: "3", high: "7" }
  expect Pool(battery_and_plant()).reach_in_steps("0.5") == Range { low: "-5", high: "15" }
}

test "an empty pool reaches only 0" {
  expect Pool([]).reach_in_steps("0.3") == Range { low: "0", high: "0" }
}

test "the first source that holds no multiple is named" {
  narrow = source("0.2", "0.8")
  expect Pool(uneven_pair() + [narrow, narrow]).reach_in_steps("1") fails refusal
    and refusal == :no_multiple_in_source(2)
    and "{refusal}" == "the source at position 2 holds no multiple of the step size"
}

test "a reach's step size has to be above 0, even with no sources" {
  (pool, step) = (Pool(each(uneven_pair(), [])), Fraction(each(0, -1)))
  expect pool.reach_in_steps(step) fails refusal and refusal == :step_not_positive(step)
}

test "the reach is from all the lowest multiples to all the highest" (
  sketch: PoolSketch,
  step: Step,
) {
  pool = Pool(sketch.curves())
  choices = pool.sources.map(curve => multiples_in(curve, step.size))
  if choices.find_where(amounts => amounts.is_empty()) is some(position) {
    expect pool.reach_in_steps(step.size) fails refusal
      and refusal == :no_multiple_in_source(position)
  } else {
    expect pool.reach_in_steps(step.size) == Range {
      low: Fraction.sum(choices.map(amounts => amounts[0])),
      high: Fraction.sum(choices.map(amounts => amounts[amounts.size - 1])),
    }
  }
}
