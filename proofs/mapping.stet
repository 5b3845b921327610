// `find`, `cancel` and their `_within` forms call `amounts_of` once for each item, from first to
// last, and only stop early to fail. They make no call after one that fails or whose answer they
// refuse, and none at all if they refuse the limits or the target. They pass a failure on
// unchanged.
//
// That they end without a panic is claimed here too, since on the functions themselves that would
// also be a claim about each caller's `amounts_of`.

part of proved

// One of the four functions, with its other arguments.
pub type Request =
  | find(List<Int>)
  | find_within(List<Int>, Int?, Int?)
  | cancel
  | cancel_within(Int)

// `answers` has whatever the calls of `amounts_of` return, and a call fails if it has none.
pub fn maps_in_order(request: Request, items: [Int], answers: [List<Int>?]) -> Bool {
  claim result
  claim never panics
  claim terminates

  var calls = Calls {}
  request.run(items, item => calls.answer(item, answers)) catch e {
    return items.starts_with(calls.items) and match e {
      NoAnswer(failure) => calls.ended_with(failure)
      BadLimits(_) => calls.items.is_empty()
      Problem(:no_quantities) => if request.has_target() {
        calls.items.is_empty()
      } else {
        calls.ended_at(0)
      }
      Problem(:wrong_amount_count(wrong)) => calls.ended_at(wrong.item)
    }
  }

  calls.items == items and calls.first_failure is none
}

fn Request.run(self, items: [Int], amounts_of: fn(Int) -> List<Int> fails NoAnswer) {
  match self {
    :find(target) => _ = stretches.find(items, target, amounts_of)
    :find_within(target, least, most) =>
      _ = stretches.find_within(items, target, amounts_of, least_size: least, most_size: most)
    :cancel => _ = stretches.cancel(items, amounts_of)
    :cancel_within(most) => _ = stretches.cancel_within(items, amounts_of, most_size: most)
  }
}

// Without a target, it takes the first item to tell that there are no quantities.
fn Request.has_target(self) -> Bool { self is :find(_) | :find_within(_, _, _) }

data NoAnswer { call: Size }

// A record of the calls to an `amounts_of`.
type Calls { items: List<Int> = [], first_failure: NoAnswer? = none }

fn Calls.answer(edit self, item: Int, answers: [List<Int>?]) -> List<Int> {
  call = @items.size
  @items.push(item)
  if call < answers.size and answers[call] is some(row) { return row }
  if @first_failure is none { @first_failure = NoAnswer { call } }
  fail NoAnswer { call }
}

// The last call was the first to fail, and this is its failure.
fn Calls.ended_with(self, failure: NoAnswer) -> Bool {
  @first_failure == failure and failure.call == @items.size - 1
}

// No call failed, and the last was for the item at this position.
fn Calls.ended_at(self, item: Size) -> Bool { @first_failure is none and item == @items.size - 1 }
