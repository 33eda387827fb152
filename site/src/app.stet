import site
import widgets/toasts
import ./chapters/culprit { CulpritChapter }
import ./chapters/cures { CuresChapter }
import ./chapters/epilogue { Epilogue }
import ./chapters/guess { GuessChapter }
import ./chapters/limits { LimitsChapter }
import ./chapters/sandbox { SandboxChapter }
import ./chapters/schedules { SchedulesChapter }
import ./chapters/stairs { StairsChapter }
import ./masthead { Masthead }

const config = site.Config { base: "./" }

view Page() {
  <Masthead/>
  <main>
    <GuessChapter/>
    <StairsChapter/>
    <LimitsChapter/>
    <SchedulesChapter/>
    <CulpritChapter/>
    <CuresChapter/>
    <SandboxChapter/>
    <Epilogue/>
  </main>
  <toasts.ToastList/>
}
