// The page's state: what's been typed, and the report on it. The address always has the same form.
import router
import ./field { Field }
import ./form { Form }
import ./link
import ./report { Report }
import ./worksheet { Worksheet }

// Where the browser's history keeps a change. Back undoes a new step.
pub type History = same_step | new_step | already_there

// An Undo is the same kind of change as the one that it undoes. A whole form may be another
// machine's, which the best cycle's Undo mustn't reach.
pub table Change  | history: History | withdraws_cycle_undo: Bool {
  one_field       | :same_step       | false
  cycle_settings  | :new_step        | false
  whole_form      | :new_step        | true
  back_or_forward | :already_there   | true
}

var sheet = Worksheet(form_in_address())

// The best cycle's Undo goes whenever this count changes.
pub var cycle_undo_withdrawals = 0

pub live typed = @sheet.typed
live setup = @sheet.setup
pub live answers = Report(@setup)
pub live unusable_fields = @sheet.unusable_fields()
pub live is_stale = not @unusable_fields.is_empty()

fn form_in_address() -> Form { link.read(name => router.query(name)) }

// Every change to the form comes through here.
pub fn change(kind: Change, take next: Form) {
  @sheet.load(next)
  if kind.withdraws_cycle_undo { @cycle_undo_withdrawals += 1 }
  match kind.history {
    :same_step => router.replace(link.address(@typed))
    :new_step => router.step(link.address(@typed))
    :already_there => {}
  }
}

pub fn change_one_field(field: Field, text: Str) {
  var next = @typed
  next.set(field, text)
  change(:one_field, next)
}

task follow_back_and_forward {
  // Typing can leave two steps with the same address.
  restart on router.url, router.arrival

  if router.arrival == :back_forward { change(:back_or_forward, form_in_address()) }
}
