// A drill for building the side chains of the twenty amino acids from memory.
import ./views/gallery { Gallery }

view Page() {
  <div class="page">
    <header class="masthead"><h1>"Side Chains"</h1></header>
    <main><Gallery/></main>
  </div>
}
