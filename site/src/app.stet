import ./rules/examples
import ./views/drawing { Drawing }

view Page() {
  <div class="page">
    <header class="masthead"><h1>"Which Gear Is Complaining"</h1></header>
    <main><Drawing layout={examples.three_stage}>"Drawn from your tooth counts"</Drawing></main>
  </div>
}
