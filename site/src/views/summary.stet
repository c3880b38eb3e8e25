// The score, and how much of the weight and the money is used.
import ../club
import ../rules/totals
import ../words { money, weight }
import ./suitcase { Suitcase }

pub view Summary() {
  live order = club.current

  <aside aria-label="The suitcase">
    <p class="score" role="status">
      <strong>"{@order.complete.size}"</strong>
      " of {club.list.repairs.size.with_noun("repair", "repairs")} complete"
    </p>
    <Suitcase/>
    <Gauge
      label="Weight"
      used={totals.grams(@order)}
      overhead={@order.trip.case_grams}
      overhead_label="empty case"
      limit={@order.trip.max_grams}
      write={weight}
    />
    <Gauge
      label="Money"
      used={totals.spent(@order)}
      overhead={totals.fee(@order)}
      overhead_label="baggage fee"
      limit={@order.trip.budget}
      write={money}
    />
  </aside>
}

// On a phone the suitcase scrolls out of sight, so this keeps its totals at the foot of the screen.
pub view Ticker() {
  live order = club.current
  live grams = totals.grams(@order)
  live spent = totals.spent(@order)

  <p class="ticker screen-only" aria-hidden="true">
    <b>"{@order.complete.size} of {club.list.repairs.size} complete"</b>
    <span class.danger={@grams > @order.trip.max_grams}>{weight(@grams)}</span>
    <span class.danger={@spent > @order.trip.budget}>{money(@spent)}</span>
  </p>
}

view Gauge(
  label: Str,
  used: Int,
  overhead: Int,
  overhead_label: Str,
  limit: Int,
  write: fn(Int) -> Text,
) {
  live full = F64(max(max(used, limit), 1))

  <div class="gauge" class.over={used > limit}>
    <b>{label}</b>
    <span class="used"><b>{write(used)}</b>" of {write(limit)}"</span>
    <div class="bar" aria-hidden="true">
      <div class="overhead" style.width="{(100.0 * F64(overhead) / @full).round()}%"></div>
      <div style.width="{(100.0 * F64(used - overhead) / @full).round()}%"></div>
    </div>
    <small>"with the {write(overhead)} {overhead_label}"</small>
    <small class="left">
      if used > limit { "{write(used - limit)} over" } else { "{write(limit - used)} left" }
    </small>
  </div>
}
