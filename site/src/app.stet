// A drill on where the elements of an array sit in memory.
import ./views/explorer { Explorer }

view Page() {
  <main>
    <header class="masthead">
      <hgroup>
        <h1>"Walking Through an Array"</h1>
        <p>"An array has many dimensions, but memory has only one."</p>
      </hgroup>
    </header>
    <Explorer/>
  </main>
}
