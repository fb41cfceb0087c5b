// The whole program against the model, on generated histories.
import server/scenarios
import ../main { with_program }
import ./helpers/model

type Steps = List<model.Step> where it.size <= 12

test "any history of growth, batches and queries matches the model" (
  dimension_count: model.DimensionCount,
  steps: Steps,
) with scenarios {
  set_time_limit(120s)
  with_program(() => model.check_steps(dimension_count, steps))
}

test "any query of a full cube matches the model" (
  dimension_count: model.DimensionCount,
  earlier: model.Step,
  conditions: model.Conditions,
  by: [model.Dimension; 3],
) with scenarios {
  set_time_limit(120s)
  with_program(() => {
    query = model.Step.query(conditions, by)
    model.check_steps(dimension_count, [model.fill(dimension_count), earlier, query])
  })
}

test "any load that's tried again, before or after other steps, matches the model" (
  dimension_count: model.DimensionCount,
  rows: List<model.LoadRow>,
  between: model.Step,
  extra: model.LoadRow,
  growing: [Bool; 4],
) with scenarios {
  set_time_limit(120s)
  with_program(() => {
    first = model.Step.load(0, rows, [true; 4])
    again = [0, 1].map(id => model.Step.load_again(0, id, growing))
    other = model.Step.load(0, rows + [extra], [true; 4])
    model.check_steps(dimension_count, [first, between, other] + again)
  })
}

// There are few batches, and each is valid, so that most steps load or forget one.
type BatchNumber = Int where 0 <= it <= 2
type ListStep = load(model.LoadId, BatchNumber) | forget(model.LoadId)
type ListSteps = List<ListStep> where it.size <= 20

test "any history of loading and forgetting matches the model" (steps: ListSteps) with scenarios {
  set_time_limit(120s)
  with_program(() => {
    model.check_steps(2, steps.map(step => match step {
      :load(id, number) => {
        row = model.LoadRow { labels: [:new(number + 1); 4], amount: :small(number + 1) }
        model.Step.load(id, [row], [true; 4])
      }
      :forget(id) => model.Step.forget(id)
    }))
  })
}
