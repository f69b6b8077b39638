import ./stage { Stage }

view Page() {
  <main class="exhibit light">
    <header class="masthead">
      <h1>"A Herd Through Time"</h1>
      <p>"One hard winter leaves a notch that a bison herd carries for years."</p>
    </header>
    <Stage/>
  </main>
}
