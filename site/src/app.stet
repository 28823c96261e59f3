import ./views/explore { Explore }
import ./views/stage { Stage }

view Page() {
  <main class="dark">
    <Stage/>
    <aside class="panel">
      <h1>"Inside a Thundercloud"</h1>
      <Explore/>
    </aside>
  </main>
}
