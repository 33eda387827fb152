import widgets/toasts
import ./chapters/culprit { CulpritChapter }
import ./chapters/guess { GuessChapter }
import ./chapters/limits { LimitsChapter }
import ./chapters/sandbox { SandboxChapter }
import ./chapters/schedules { SchedulesChapter }
import ./chapters/stairs { StairsChapter }

view Page() {
  <main>
    <GuessChapter/>
    <StairsChapter/>
    <LimitsChapter/>
    <SchedulesChapter/>
    <CulpritChapter/>
    <SandboxChapter/>
  </main>
  <toasts.ToastList/>
}
