import ./board { Board }

view Page() {
  <main class="dark"><Board/></main>
}
