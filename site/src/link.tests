import ./helpers { any_form }

test "a link gives back the same setup, to the last bit" (seed: u32) {
  typed = any_form(seed)
  pairs = "{address(typed)}"[1..].split('&').list()
  shared = read(name => Text(try pairs.filter_map(pair => pair.strip_prefix("{name}=")).first()))
  expect shared.setup() == typed.setup()
}
