// A button that asks a question before it acts.
import widgets/dialog

// Use this in place of `dialog.confirm`. While a handler waits with a save after it, Stet takes
// that save to be in doubt, and warns whoever leaves the page. A task doesn't count.
pub view ConfirmButton(
  question: Str,
  detail: Str = "",
  accept: Str,
  is_destructive: Bool = false,
  on.accept,
  children: view(),
  ...button,
) {
  var is_asking = false

  task ask {
    run while @is_asking

    if await dialog.confirm(
      question,
      detail: detail,
      accept: accept,
      is_destructive: is_destructive,
    ) {
      act()
    }

    @is_asking = false
  }

  action act() {
    skip if running

    await on.accept()
  }

  <button aria-busy={act.running} on.click={@is_asking = not act.running} ...>children()</button>
}
