import ./rules/forest { grow }
import ./views/picture { StemPicture }

view Page() {
  <main>
    <header class="masthead">
      <h1>"Where to Cut the Stem"</h1>
      <p>"A drill for harvester operators"</p>
    </header>
    <section class="scene dark">
      <StemPicture stem={grow(29)} aria-label="The stem"></StemPicture>
    </section>
  </main>
}
