import widgets/toasts
import ./chapters/culprit { CulpritChapter }
import ./chapters/guess { GuessChapter }
import ./chapters/limits { LimitsChapter }
import ./chapters/schedules { SchedulesChapter }
import ./chapters/stairs { StairsChapter }

view Page() {
  <main>
    <GuessChapter/>
    <StairsChapter/>
    <LimitsChapter/>
    <SchedulesChapter/>
    <CulpritChapter/>
  </main>
  <toasts.ToastList/>
}
