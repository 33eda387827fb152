import ./chapters/guess { GuessChapter }

view Page() {
  <main>
    <GuessChapter/>
  </main>
}
