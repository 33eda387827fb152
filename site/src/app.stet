import widgets/toasts
import ./chapters/guess { GuessChapter }
import ./chapters/limits { LimitsChapter }
import ./chapters/stairs { StairsChapter }

view Page() {
  <main>
    <GuessChapter/>
    <StairsChapter/>
    <LimitsChapter/>
  </main>
  <toasts.ToastList/>
}
