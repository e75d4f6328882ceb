// What was in each bite so far, and what the customer said of it.
import ../kitchen
import ../panels/parts { Swatches }
import ../rules/meal { Meal }
import ../words
import ./remarks
import ./serving

pub view Notes(current: Meal) {
  wanted = kitchen.order.crepe.fillings()
  wads = current.wads()

  <section class="panel notes" aria-label="Tasting notes">
    <h2>"{kitchen.order.customer.label} says"</h2>
    <p class="muted">{remarks.on_being_served(current.review.smears).text}</p>
    <ol class="bites" aria-label="Bites">
      for i, taste in current.tasted() key i {
        <li class.faulty={not taste.is_perfect()}>
          <button
            class="plain"
            aria-pressed={serving.traced_bite == i}
            on.click={serving.trace_bite(i)}
          >
            <b class="bite-number">{i + 1}</b>
            <Swatches wanted={wanted} missing={taste.missing}/>
            <span class="said">{remarks.on_bite(taste, current.tasted()[..i]).text}</span>
            <small class.muted={not taste.is_too_thick}>
              {words.layers(taste.bite.thickness())}
              if wads.has(i) { " " <span class="left-over">"on the saucer"</span> }
            </small>
          </button>
        </li>
      }
    </ol>
    for filling in wanted {
      if not filling.comes_in_pieces() { continue }
      <p class="tally muted">
        "{current.amount_eaten(filling)} of {current.amount_cooked(filling)} pieces of {filling.label} eaten"
      </p>
      picked = current.amount_picked_out(filling)
      if picked > 0 {
        <p class="picked muted">
          "{kitchen.order.customer.label} picked {picked} of them out of the {if wads.size == 1 { "wad" } else { "wads" }}."
        </p>
      }
    }
  </section>
}
