// The top of each of an estate's screens.
import locale
import router
import ../../src/estates { ShownEstate }
import ../../src/relatives
import ./confirm_button { ConfirmButton }
import ./executor_name { ExecutorName }
import ./lineage
import ./wording

// `current` is the label of the screen that's showing.
pub view EstateHeader(estate: ShownEstate, current: Str) {
  <title>"{current} · {wording.name_of_deceased(estate)}"</title>
  <div class="estate-header">
    <p class="eyebrow">"The estate of"</p>
    <h1>{wording.name_of_deceased(estate)}</h1>
    <p class="facts muted">
      if estate.details.died_on is some(day) {
        <span>"Died {locale.date(day, style: :long)}"</span>
      }
      if estate.details.value is some(value) {
        <span>"{wording.money(estate, value)} to divide"</span>
      }
      <span>"Executor: " <ExecutorName executor={estate.executor}/></span>
      if not estate.is_executor {
        <ConfirmButton
          class="link"
          question="Stop reading this estate?"
          detail="You won't see it again unless you accept another invitation. Nobody's share changes."
          accept="Give up access"
          on.accept={
            await Server.relatives.leave(estate.id)
            router.replace("/")
          }
        >
          "Give up my access"
        </ConfirmButton>
      }
    </p>
    <nav aria-label="This estate">
      <ScreenLink label="Shares" current={current} href="/estates/{estate.id}"/>
      <ScreenLink label="Tree" current={current} href="/estates/{estate.id}/tree"/>
      <ScreenLink
        label="Questions"
        current={current}
        count={lineage.open_questions(estate).size}
        href="/estates/{estate.id}/questions"
      />
      <ScreenLink label="Payments" current={current} href="/estates/{estate.id}/payments"/>
      <ScreenLink
        label="Tips"
        current={current}
        count={estate.tip_count}
        href="/estates/{estate.id}/tips"
      />
      <ScreenLink label="History" current={current} href="/estates/{estate.id}/history"/>
      if estate.is_executor {
        <ScreenLink label="Relatives" current={current} href="/estates/{estate.id}/relatives"/>
        <ScreenLink label="Details" current={current} href="/estates/{estate.id}/details"/>
      }
    </nav>
  </div>
}

view ScreenLink(label: Str, current: Str, count: Int = 0, ...a) {
  <a aria-current={if label == current { "page" }} ...>
    {label}
    if count > 0 { " " <span class="badge warning">"{count}"</span> }
  </a>
}
