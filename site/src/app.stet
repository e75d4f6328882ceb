// A crepe stand. The player folds each order at the table, and then serves it at the counter.
import icons { Icon }
import ./counter/counter { Counter }
import ./counter/notes { Notes }
import ./counter/origins { Origins }
import ./counter/serving
import ./hands
import ./keys
import ./kitchen
import ./panels/cut_view { CutView }
import ./panels/forecast { Forecast }
import ./panels/help { Help }
import ./panels/orders { Orders }
import ./panels/ticket { Ticket }
import ./progress
import ./rules/menu
import ./table/table { Table }

var shows_orders = false
var shows_help = false

view Page() {
  <div class="stand" on.keydown={keys.press(event)}>
    <header>
      <h1>"Something in Every Bite"</h1>
      <span class="stars total">
        <Icon name={icons.star} class="earned" role="img" aria-label="Stars"/>
        "{progress.total_stars} of {3 * menu.orders.size}"
      </span>
      <button on.click={@shows_orders = true}><Icon name={icons.clipboard_list}/>"Orders"</button>
      <button class="icon" aria-label="How to play" on.click={@shows_help = true}>
        <Icon name={icons.circle_question_mark}/>
      </button>
    </header>
    if serving.served is some(current) {
      <main class="eating"><Counter/><Notes current={current}/><Origins/></main>
    } else {
      <main class="kitchen" class.adjusting={hands.chosen is not none}>
        <Ticket/><Table/><Forecast/><CutView/>
      </main>
    }
    if @shows_help { <Help on.close={@shows_help = false}/> }
    if @shows_orders { <Orders on.close={@shows_orders = false}/> }
  </div>
}
