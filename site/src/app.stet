import ./stage { Stage }

view Page() {
  <main class="dark">
    <div class="stage"><Stage/></div>
    <aside class="panel"><h1>"Inside a Thundercloud"</h1></aside>
  </main>
}
