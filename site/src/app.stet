// Everyone Has the Wrong Bag: a game of steering travelers into each other.
import ./picture/concourse { Concourse }

view Page() {
  <main class="game dark">
    <div class="stage">
      <Concourse/>
    </div>
    <aside>
      <h1>"Everyone Has the " <em>"Wrong Bag"</em></h1>
    </aside>
  </main>
}
