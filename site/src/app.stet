import widgets/toasts
import ./views/price_editor { PriceEditor }
import ./views/scene { Scene }

view Page() {
  <main>
    <header class="masthead">
      <h1>"Where to Cut the Stem"</h1>
      <p>"A drill for harvester operators"</p>
    </header>
    <Scene/>
    <PriceEditor/>
    <toasts.ToastList/>
  </main>
}
