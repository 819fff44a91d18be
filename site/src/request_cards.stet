// Open requests, each as a card with its packet's gauge.
import widgets/relative_time { RelativeTime }
import ../../share/wording { line_label, seed_count }
import ../../src/reading { Card }
import ./addresses { request_address }
import ./gauge { Gauge }
import ./stages { StageBadge }

pub view RequestCards(cards: List<Card>, ...ul) {
  <ul class="cards" ...>
    for card in cards key card.summary.reference { <RequestCard card={card}/> }
  </ul>
}

view RequestCard(card: Card) {
  live summary = card.summary

  <li class="card stack instrument request-card">
    <div class="two-lines">
      <h3>
        <a href={request_address(@summary.lab, @summary.number)}>
          "{seed_count(@summary.seeds)} of {line_label(@summary.line_name, @summary.line)}"
        </a>
      </h3>
      <small>
        "{@summary.reference} · {@summary.requester} · "
        <RelativeTime at={@summary.made_at} is_past={true}/>
      </small>
    </div>
    <Gauge packet={card.packet} ahead={card.ahead} seeds={@summary.seeds}/>
    <div class="row">
      <StageBadge summary={@summary}/>
      match card.depth {
        :ordinary => {}
        :into_reserve => <small class="warning end">"Dips into the reserve"</small>
        :into_last_seeds => <small class="danger end">"Would take the last seeds"</small>
      }
    </div>
  </li>
}
