import widgets/toasts
import ./chapters/guess { GuessChapter }
import ./chapters/stairs { StairsChapter }

view Page() {
  <main>
    <GuessChapter/>
    <StairsChapter/>
  </main>
  <toasts.ToastList/>
}
