import ./market { Pin }
import ./observation { observe }
import ./samples { sample }
import ./theory { Guess, Theory }
import ./working { work_out }

// Every guess is exact, apart from the slips.
fn fault_with(slips: [Guess], pin: Pin?, shop: Shop, is_closed: Bool) -> Fault {
  var guessed = Theory()
  for other in Shop.all {
    guessed.write(Guess { shop: other, formula: sample.formula(other) })
  }

  for slip in slips { guessed.write(slip) }
  find_fault(work_out(guessed, sample.opening, pin, shop), observe(sample, pin, is_closed))
}

const cedar_slip = Guess { shop: :cedar, formula: :bot(101, :one(:blotto)) }
const doodle_slip = Guess { shop: :doodle, formula: :bot(91, :one(:cedar)) }

test "the earliest slip is blamed, and only if the working has a line for it" {
  expect fault_with([], none, :etch, true) == :nowhere
  expect fault_with([doodle_slip], none, :etch, true) == :first_at(2, [:doodle])
  expect fault_with([doodle_slip, cedar_slip], none, :etch, true) == :first_at(1, [:cedar])
  expect fault_with([doodle_slip, cedar_slip], none, :folio, true) == :nowhere
}

test "an open case can't tell a slip behind a hidden price from no slip at all" {
  expect fault_with([], none, :etch, false) == :hidden
  expect fault_with([doodle_slip], none, :etch, false) == :hidden
}

test "an open case has its answer when the notebook has every price" {
  pin = Pin { shop: :cedar, price: 1000 }
  expect fault_with([], pin, :doodle, false) == :nowhere
  expect fault_with([doodle_slip], pin, :doodle, false) == :first_at(3, [:doodle])
}

test listed {
  [:folio]                       => "Folio"
  [:doodle, :gumbo]              => "Doodle and Gumbo"
  [:acme, :cedar, :etch]         => "Acme, Cedar and Etch"
  [:acme, :blotto, :hexa, :inky] => "Acme, Blotto, Hexa and Inky"
}
