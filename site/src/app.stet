import widgets/toasts
import ./views/log_list { LogList }
import ./views/price_editor { PriceEditor }
import ./views/scene { Scene }

view Page() {
  <main>
    <header class="masthead">
      <h1>"Where to Cut the Stem"</h1>
      <p>"A drill for harvester operators"</p>
    </header>
    <div class="desk">
      <div><Scene/><LogList/></div>
      <div><PriceEditor/></div>
    </div>
    <toasts.ToastList/>
  </main>
}
