// Why a command wasn't carried out. A command that's refused changes nothing.
pub type Refusal =
  | no_such_generator
  // The number is outside the range that the command's comment gives.
  | out_of_range
