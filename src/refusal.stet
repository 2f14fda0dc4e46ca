import ./bottles { Name }

// Why a request was refused. A refused request changes nothing.
pub type Refusal =
  | unknown_test(Name)
  | collected_in_future(label: Name)
  | label_in_use(label: Name)
  | too_many_on_hand
  | nothing_to_dispatch
