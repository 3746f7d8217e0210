// A sweep simulates a setup with each combination of some values, to find those that meet a goal.
import json { Json }
import ./goal { Goal, meets }
import ./setup { Setup }
import ./summary { Summary }
import ./vary { combinations, has_put_in, put_in, Vary }

pub data Question { setup: Setup, vary: Vary, goal: Goal? = none }
pub Question is Json { writes_null = true }

// The setup of each combination, in order.
pub fn Question.setups(self) -> List<Setup> {
  claim result.size == combinations(@vary).size
  claim every at, setup in result { has_put_in(setup, @setup, combinations(@vary)[at]) }

  combinations(@vary).map(combination => put_in(@setup, combination))
}

pub fn Question.bounds(self) -> Goal { @goal else Goal {} }

// Each combination has a summary, which is none if its run is too long. The rest of the answer is
// worked out from those, so it can't disagree with them.
pub data Sweep { question: Question, summaries: List<Summary?>, created_at: Moment }
  where summaries.size == combinations(question.vary).size

pub data Result { values: List<Int?>, summary: Summary?, meets_goal: Bool }
pub Result is Json { writes_null = true }

pub fn Sweep.results(self) -> List<Result> {
  claim result.size == @summaries.size
  claim every at, one in result {
    one.summary == @summaries[at]
      and one.meets_goal == meets(one.summary, @question.goal else Goal {})
      and one.values == combinations(@question.vary)[at].map(setting => setting.value)
  }

  all = combinations(@question.vary)
  List.filled_by(all.size, at => Result {
    values: all[at].map(setting => setting.value),
    summary: @summaries[at],
    meets_goal: @question.bounds().is_met_by(@summaries[at]),
  })
}

pub fn Sweep.best(self) -> Size? {
  // The best meets the goal, and no earlier result does. It's none only if none does.
  claim if result is some(best) { meets(@summaries[best], @question.goal else Goal {}) }
  claim every at in 0..(result else @summaries.size) {
    not meets(@summaries[at], @question.goal else Goal {})
  }

  // Nobody is told to use a setting that was too long to simulate. This follows from the first
  // claim, but doesn't use `meets`, so it would catch a slip that `meets` shared with the code.
  claim if result is some(best) { @summaries[best] is not none }

  @question.bounds().best_of(@summaries)
}
