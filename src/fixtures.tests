// Small values that several modules' tests build by hand.
import ./capture { Work }
import ./counters { Count, Counters }
import ./plan { Step, StepId }

pub fn reader_of(inputs: [StepId]) -> Step { Step { operator: :append, estimate: 1, inputs } }

pub fn took(micros: Count, executions: Count = 1, is_partial: Bool = false) -> Work {
  Work { counters: Counters { micros, executions }, is_partial }
}
