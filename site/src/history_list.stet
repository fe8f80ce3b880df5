import locale
import ../../src/history { Told }

pub view HistoryList(title: Str, events: List<Told>, children: view() = view() {}) {
  if events.is_empty() { return }

  <section class="history">
    <h2>{title}</h2>
    children()
    <ul class="list">
      for event in events {
        <li>
          <div><span class="what">{event.what}</span><small>{event.who}</small></div>
          <span class="muted">{locale.date_time(event.at)}</span>
        </li>
      }
    </ul>
  </section>
}
