import ./counter/counter { Counter }
import ./counter/notes { Notes }
import ./counter/origins { Origins }
import ./counter/serving
import ./panels/cut_view { CutView }
import ./panels/forecast { Forecast }
import ./panels/ticket { Ticket }
import ./table/table { Table }

view Page() {
  <div class="stand">
    <header><h1>"Something in Every Bite"</h1></header>
    if serving.served is some(current) {
      <main class="eating"><Counter/><Notes current={current}/><Origins/></main>
    } else {
      <main class="kitchen"><Ticket/><Table/><Forecast/><CutView/></main>
    }
  </div>
}
