// Where a case stands, in a word or two.
import ../../src/queues { ListedCase }
import ../../src/saved_case { Outcome, Queue }

pub view CaseStatus(case: ListedCase) {
  <span class="badge {tone(case.queue)}">{status_label(case.queue, case.outcome)}</span>
}

pub table status_label(queue: Queue, outcome: Outcome?) -> Str {
  _          | some(:returned) => "Back without review"
  _          | some(:approved) => "Approved"
  _          | some(:lifted)   => "Unhidden"
  _          | some(:deleted)  => "Deleted"
  :in_review | none            => "In review"
  _          | none            => "Needs repair"
}

table tone(queue: Queue) -> Literal {
  :with_author => "warning"
  :in_review   => "primary"
  :settled     => ""
}
