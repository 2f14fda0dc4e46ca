import ./batches { BatchNumber }
import ./bottles { Name }

// Why a request was refused. A refused request changes nothing.
pub type Refusal =
  | unknown_test(Name)
  | collected_in_future(label: Name)
  | label_in_use(label: Name)
  | too_many_on_hand
  | too_many_labels
  | nothing_to_dispatch
  | misfit(label: Name)
  | not_open(BatchNumber)
  | not_yours(BatchNumber)
  | already_started(BatchNumber)
  | not_started(BatchNumber)
  | too_late_to_start(BatchNumber)
  | broken_in_batch(BatchNumber)
  | broken_control(BatchNumber)
  | too_late_to_report(label: Name)
  | unknown_label(Name)
  | not_lapsed(label: Name)
  | still_in_batch(label: Name, BatchNumber)
