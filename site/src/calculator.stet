// The page's state: what's been typed, and the report on it.
import router
import ./form { Field, Form, Setup }
import ./link
import ./report { Report }

pub var typed = link.read(name => router.query(name))

// While a field is half typed, the page keeps the last answers in place and marks them as stale.
var setup: Setup =
  @typed.setup() else form.filled([]).setup() else panic("the first form has a problem")

pub live answers = Report(@setup)
pub live unusable_fields = Field.all.filter(field => @typed.problem(field) is not none)
pub live is_stale = not @unusable_fields.is_empty()

pub fn load(take next: Form) {
  if next.setup() is some(usable) {
    @setup = usable
    router.replace(link.address(next))
  }

  @typed = next
}

pub fn enter(field: Field, text: Str) {
  var next = @typed
  next.set(field, text)
  load(next)
}
