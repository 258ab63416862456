import browser
import icons { Icon }
import widgets/menus
import widgets/toasts
import ./calculator
import ./examples { Example }
import ./link

table Section | label: Str {
  move        | "Plots"
  equations   | "Equations"
  heating     | "Heating"
  positions   | "Table"
}

pub view Masthead() {
  <header class="masthead">
    <svg viewBox="0 0 32 32" aria-hidden="true">
      <rect width="32" height="32" rx="7"/>
      <path d="M5 24C18 24 14 8 27 8"/>
    </svg>
    <hgroup>
      <h1>"Shortest Smooth Move"</h1>
      <p>"The quickest move within your limits, and whether the motor can keep it up."</p>
    </hgroup>
    <nav aria-label="Further down">
      for section in Section.all {
        <button class="ghost small" on.click={Window.scroll_to(section.name)}>
          {section.label}
        </button>
      }
    </nav>
    <menus.Menu class="small">
      view label() { "Examples" <Icon name={icons.chevron_down}/> }
      for example in Example.all {
        <menus.MenuItem on.click={try_example(example)}>
          <span class="example">{example.title} " " <small>{example.lesson}</small></span>
        </menus.MenuItem>
      }
    </menus.Menu>
    <button class="small" disabled={calculator.is_stale} on.click={await copy_link()}>
      <Icon name={icons.link}/>"Copy link"
    </button>
  </header>
}

// An example replaces all that was typed, so there's a way back.
action try_example(example: Example) {
  overlap if running

  before = calculator.typed
  calculator.change(:whole_form, example.form())
  if await toasts.show_with_button("Loaded: {example.title}", "Undo") {
    calculator.change(:whole_form, before)
  }
}

fn copy_link() {
  if await Clipboard.write(
    "{window.origin}{window.location.pathname}{link.address(calculator.typed)}"
  ) {
    toasts.show("Copied a link to these numbers.", kind: :success)
  } else {
    toasts.show("This browser wouldn't copy it. The address bar has the same link.", kind: :error)
  }
}
