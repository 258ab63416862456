// The page's state: what's been typed, and the report on it. The address always has the same form.
import router
import ./form { Field, Form }
import ./link
import ./report { Report }
import ./worksheet { Worksheet }

var sheet = Worksheet(form_in_address())

pub live typed = @sheet.typed
live setup = @sheet.setup
pub live answers = Report(@setup)
pub live unusable_fields = @sheet.unusable_fields()
pub live is_stale = not @unusable_fields.is_empty()

fn form_in_address() -> Form { link.read(name => router.query(name)) }

// This replaces every field, so it's a step that Back undoes.
pub fn load(take next: Form) {
  @sheet.load(next)
  router.step(link.address(@typed))
}

pub fn enter(field: Field, text: Str) {
  var next = @typed
  next.set(field, text)
  @sheet.load(next)
  router.replace(link.address(@typed))
}

task follow_back_and_forward {
  restart on router.url

  if router.arrival == :back_forward { @sheet.load(form_in_address()) }
}
