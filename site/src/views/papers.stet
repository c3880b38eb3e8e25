// The two things that get printed: the buying list, and a slip for each member.
import icons { Icon }
import ../club
import ../rules/bill { Portion }
import ../rules/outlook
import ../rules/totals
import ../words { money, weight }
import ./buying_list { BuyingList }

pub view Papers() {
  live trip = club.current.trip
  live portions = bill.portions(club.current)

  <div class="paper">
    <header>
      <hgroup><h2>"Buying list for {@trip.traveler}"</h2><p>{@trip.club}</p></hgroup>
      <button class="primary screen-only" on.click={Window.print()}>
        <Icon name={icons.printer}/>"Print"
      </button>
    </header>
    if not totals.fits(club.current) {
      <p class="alert danger">"This order is over its weight or money limit."</p>
    }
    <UnusedPacks/>
    <BuyingList portions={@portions}/>
  </div>
  <div class="paper portions">
    <hgroup>
      <h2>"Each member's portion"</h2>
      <p>
        "A pack is divided by the pieces that each member takes, and the baggage fee by weight."
      </p>
    </hgroup>
    <div class="slips">
      for portion in @portions key portion.member { <Slip portion={portion}/> }
    </div>
    <p class="tally">
      "The portions add up to " <b>{money(@portions.sum(portion => portion.total()))}</b> "."
    </p>
  </div>
}

view UnusedPacks() {
  live parts = outlook.unused_parts(club.current)
  live counted = @parts.map(part => {
    "{club.current.unused_packs(part).with_noun("pack", "packs")} of {club.list.parts[part].name}"
  })

  if not @parts.is_empty() {
    <p class="alert warning">
      if @parts.sum(part => club.current.unused_packs(part)) == 1 {
        "{words.listed(@counted)} finishes nothing. The members who are waiting for it pay for it."
      } else {
        "{words.listed(@counted)} finish nothing. The members who are waiting for them pay for them."
      }
    </p>
  }
}

view Slip(portion: Portion) {
  live rate = club.current.trip.tax_rate

  <article class="slip">
    <h3>{portion.member}</h3>
    <dl class="sums">
      for i, charge in portion.charges key i {
        <div>
          <dt>
            if charge.is_promised {
              "{charge.pieces} × {club.list.parts[charge.part].name}"
            } else {
              "{club.list.parts[charge.part].name}, for an unfinished repair"
            }
          </dt>
          <dd>{money(charge.cents)}</dd>
        </div>
      }
      if @rate > 0 and not portion.charges.is_empty() {
        <div class="muted"><dt>{words.sales_tax(@rate)}</dt><dd>{money(portion.tax)}</dd></div>
      }
      <div class="muted">
        <dt>"Baggage fee for {weight(portion.grams())}"</dt><dd>{money(portion.fee)}</dd>
      </div>
      <div class="total"><dt>"To pay"</dt><dd>{money(portion.total())}</dd></div>
    </dl>
  </article>
}
