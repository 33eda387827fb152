// The reader meets two shops, and guesses what the book will cost in a month.
import ../amounts { lira_text }
import ../money { Price }
import ../press { Press }
import ../prose { Heading, Name }
import ../scenes { ayla, burak, first_story }
import ../timeline { Timeline }

const month = 30
const answer = first_story().day(month).prices[burak]

// The slider's stops between ₺10 and ₺100, in lira. They repeat for each factor of ten.
const stops = [10, 11, 12, 13, 15, 17, 20, 23, 26, 30, 33, 36, 40, 45, 50, 55, 60, 70, 80, 90]

var stop = stops.size
var is_locked_in = false
var day: Size = 0

live story = first_story()
live guess: Price = stops[@stop % stops.size] * Int(10).pow(2 + @stop / stops.size)

action run_month() {
  skip if running

  @is_locked_in = true
  while @day < month {
    await sleep(70ms)
    @day += 1
  }
}

fn remark_on(guessed: Price) -> Text {
  times = F64(max(guessed, answer)) / F64(min(guessed, answer))
  if times < 1.25 { return "You saw it coming." }
  if guessed < answer { return "That’s {times.to_fixed(1)} times your guess." }
  "You guessed {times.to_fixed(1)} times that, but you were only early."
}

pub view GuessChapter() {
  <section class="chapter" id="guess">
    <div class="lead">
      <Heading number={1} title="Two sensible shops"/>
      <p>
        <Name shop={ayla}/> " is a " <i lang="tr">"sahaf"</i>
        ", a secondhand bookseller, with a stall in Kadıköy and nine thousand books online. Nobody can price nine thousand books by hand, so a robot does it. Every morning it sets her price "
        <strong>"2% below"</strong> " her rival’s."
      </p>
      <p>
        "The rival is " <Name shop={burak}/>
        ", across the water in Beyoğlu. He has five stars and wraps each order in brown paper, and people will pay a little more for that. Every afternoon his robot sets his price "
        <strong>"15% above"</strong> " hers."
      </p>
      <p>
        "One Sunday, each of them lists the same dog-eared novel at ₺100. Then they both forget about it."
      </p>
      <GuessForm/>
    </div>
    <Month/>
  </section>
}

view GuessForm() {
  var press = Press<Int>()

  fn grab(event: PointerEvent) {
    @press.begin(event)
    @press.remember(@stop)
  }

  <form class="slip guess-form" on.submit={run_month()}>
    <label for="guess-slider">"What will Burak be asking in 30 days?"</label>
    <output class="guessed" for="guess-slider">{lira_text(@guess)}</output>
    <input
      id="guess-slider"
      type="range"
      min="0"
      max={4 * stops.size}
      value={edit @stop}
      disabled={@is_locked_in}
      aria-valuetext={lira_text(@guess)}
      on.pointerdown={grab(event)}
      on.pointerup={@press.end()}
      on.pointercancel={if @press.take_back() is some(before) { @stop = before }}
    />
    <div class="scale" aria-hidden="true">
      for label in ["₺10", "₺100", "₺1,000", "₺10k", "₺100k"] { <span>{label}</span> }
    </div>
    <button class="primary" disabled={@is_locked_in}>"Lock in my guess"</button>
  </form>
}

// Until the guess is made there's no chart, since its axis would give the answer away.
view Month() {
  <figure class="plate">
    <figcaption class="verdict" role="status">
      if @day == month {
        <strong>"Burak is asking {lira_text(answer)}"</strong>
        <span>"{remark_on(@guess)} Neither robot made a mistake, and neither is finished."</span>
      } else if @is_locked_in {
        <strong>"The month goes by…"</strong>
      } else {
        <strong>"The first three days"</strong>
        <span>"Nothing much to see yet. Make your guess, and the month will run."</span>
      }
    </figcaption>
    if @is_locked_in {
      <Timeline history={@story} last_day={month} day={@day} guess={@guess}/>
      <Tags number={@day}/>
    } else {
      for number in 0..=3 { <Tags number={number}/> }
      <p class="gap" aria-hidden="true">"⋮"</p>
      <Tags number={month} is_secret={true}/>
    }
  </figure>
}

view Tags(number: Size, is_secret: Bool = false) {
  <p class="tags">
    <span class="muted">"Day {number}"</span>
    for shop, price in @story.day(number).prices key shop {
      <span class="tag shop-{shop}" class.secret={is_secret}>
        <Name shop={shop}/> " "
        <span>
          if is_secret { "?" } else { {lira_text(price)} }
        </span>
      </span>
    }
  </p>
}
