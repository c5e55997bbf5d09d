import ./stage { Stage }

view Page() {
  <main class="studio dark">
    <header>
      <h1>"Woven from the Back"</h1>
    </header>
    <Stage/>
  </main>
}
