// Tells an operator whether there's anything that they haven't acknowledged.
import icons { Icon }
import locale
import router
import ../../src/briefings { Backlog }

pub view ShiftBanner(backlog: Backlog) {
  live is_behind = backlog.change_count > 0 or backlog.acknowledged_at is none

  <div class="card shift-banner" class.behind={@is_behind}>
    <Icon name={if @is_behind { icons.bell_ring } else { icons.circle_check }}/>
    <p role="status">
      if backlog.acknowledged_at is some(at) {
        <strong>
          if @is_behind {
            "{backlog.change_count.with_noun("change", "changes")} to acknowledge"
          } else {
            "You're up to date"
          }
        </strong>
        <small>"You last acknowledged on {locale.date_time(at)}."</small>
      } else {
        <strong>"You haven't acknowledged the book yet"</strong>
        <small>"Your first briefing has every order that applies, or may come to."</small>
      }
    </p>
    <button
      class.primary={@is_behind}
      on.click={
        id = await Server.briefings.start()
        router.push("/shifts/{id}")
      }
    >
      "Read my briefing"
    </button>
  </div>
}
