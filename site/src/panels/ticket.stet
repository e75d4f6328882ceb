// What the customer asked for, and how much of that has been done.
import ../hands
import ../kitchen
import ../words
import ./parts { Goals, Swatch }

pub view Ticket() {
  <section class="panel ticket" aria-label="The order">
    <hgroup>
      <h2>{kitchen.order.title} <small>" for {kitchen.order.customer.label}"</small></h2>
      <p>"“{kitchen.order.request}”"</p>
    </hgroup>
    <ul class="legend" aria-label="Fillings">
      for filling in kitchen.order.crepe.fillings() {
        <li><Swatch filling={filling}/>{filling.label}</li>
      }
    </ul>
    <Goals goals={words.goals(kitchen.order, hands.review)}/>
  </section>
}
