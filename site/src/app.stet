import widgets/toasts
import ./chapters/guess { GuessChapter }
import ./chapters/limits { LimitsChapter }
import ./chapters/schedules { SchedulesChapter }
import ./chapters/stairs { StairsChapter }

view Page() {
  <main>
    <GuessChapter/>
    <StairsChapter/>
    <LimitsChapter/>
    <SchedulesChapter/>
  </main>
  <toasts.ToastList/>
}
