// The ways in which a list or a target can be refused, and their wording.

// Why a list or a target was refused. `item` is a position in the list.
pub type Problem = no_quantities | wrong_amount_count(WrongAmountCount)
pub data WrongAmountCount { item: Size, expected: Size, found: Size }

pub Problem is Shown {
  fn text(self) -> Text {
    match self {
      :no_quantities => "there has to be at least one quantity"
      :wrong_amount_count(wrong) => "item {wrong.item} has {wrong.found.with_noun("amount", "amounts")}, and not {wrong.expected}"
    }
  }
}
