import ./picture { Picture }

view Page() {
  <main class="dark">
    <Picture/>
  </main>
}
