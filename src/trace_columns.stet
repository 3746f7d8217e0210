// The columns that a trace has on a page or in a spreadsheet, and what goes in their cells.
import ./ring { Operation }
import ./step { Step }

// These are named as a Step's fields are.
pub type Column =
  | step
  | submitted
  | started
  | completed
  | posted
  | reaped
  | spilled
  | replayed
  | waiting
  | sq_head
  | sq_tail
  | sq_used
  | in_flight
  | cq_head
  | cq_tail
  | cq_used
  | backlog

pub fn Column.cell(self, step: Step) -> Text {
  match self {
    :step => "{step.step}"
    :submitted => listed(step.submitted)
    :started => listed(step.started)
    :completed => listed(step.completed)
    :posted => listed(step.posted)
    :reaped => listed(step.reaped)
    :spilled => "{step.spilled}"
    :replayed => "{step.replayed}"
    :waiting => "{step.waiting}"
    :sq_head => "{step.sq_head}"
    :sq_tail => "{step.sq_tail}"
    :sq_used => "{step.sq_used}"
    :in_flight => "{step.in_flight}"
    :cq_head => "{step.cq_head}"
    :cq_tail => "{step.cq_tail}"
    :cq_used => "{step.cq_used}"
    :backlog => "{step.backlog}"
  }
}

// Writes operations as in "#4 #7..9". The # keeps a spreadsheet from taking the cell for a number
// or a date, and the ranges keep a large burst short.
fn listed(operations: [Operation]) -> Text {
  var text = "", at = 0
  while at < operations.size {
    first = operations[at]
    while at + 1 < operations.size and operations[at + 1] == operations[at] + 1 { at += 1 }

    if not text.is_empty() { text.push(' ') }
    text.add(if operations[at] == first { "#{first}" } else { "#{first}..{operations[at]}" })
    at += 1
  }

  text
}
