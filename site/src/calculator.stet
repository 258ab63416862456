// The page's state: what's been typed, and the report on it. The address always has the same form.
import router
import ./field { Field }
import ./form { Form }
import ./link
import ./report { Report }
import ./worksheet { Worksheet }

var sheet = Worksheet(form_in_address())

// How often the whole form has been replaced, which may have made it another machine's.
pub var replacements = 0

pub live typed = @sheet.typed
live setup = @sheet.setup
pub live answers = Report(@setup)
pub live unusable_fields = @sheet.unusable_fields()
pub live is_stale = not @unusable_fields.is_empty()

fn form_in_address() -> Form { link.read(name => router.query(name)) }

fn replace_form(take next: Form) {
  @sheet.load(next)
  @replacements += 1
}

// This replaces every field, so it's a step that Back undoes.
pub fn load(take next: Form) {
  replace_form(next)
  router.step(link.address(@typed))
}

// This is a step too, but it leaves the other fields as they are.
pub fn load_fields(fields: [Field], source: Form) {
  var next = @typed
  for field in fields { next.set(field, source.text(field)) }
  @sheet.load(next)
  router.step(link.address(@typed))
}

pub fn enter(field: Field, text: Str) {
  var next = @typed
  next.set(field, text)
  @sheet.load(next)
  router.replace(link.address(@typed))
}

task follow_back_and_forward {
  // Typing can leave two steps with the same address.
  restart on router.url, router.arrival

  if router.arrival == :back_forward { replace_form(form_in_address()) }
}
